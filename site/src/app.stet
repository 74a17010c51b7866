import ./sky { Sky }

view Page() {
  <main class="game dark">
    <div class="stage"><Sky/></div>
  </main>
}
