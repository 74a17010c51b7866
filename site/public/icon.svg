<svg xmlns="http://www.w3.org/2000/svg" viewBox="-16 -16 32 32">
  <circle r="16" fill="#080916"/>
  <circle r="8.5" fill="none" stroke="#809cff" stroke-width="4"/>
  <circle r="3" fill="#ffd678"/>
  <circle cy="-13.3" r="2" fill="#fff"/>
</svg>
