<!doctype html>
<html lang="en">
<head>
  <meta charset="utf-8">
  <meta name="viewport" content="width=device-width, initial-scale=1">
  <meta name="description" content="Steer a small moon along the edge of a dusty ring, and gather its grains into a new world.">
  <meta name="theme-color" content="#080916">
  <link rel="icon" href="/icon.svg">
  <title>Shepherd of the Dust</title>
  %SCRIPTS%
  %STYLES%
</head>
<body></body>
</html>
