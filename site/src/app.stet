import ./panel
import ./session
import ./sky { Sky }

view Page() {
  <main class="game dark">
    <div class="stage">
      <Sky/>
      <panel.Coach/>
    </div>
    <aside class="panel">
      <hgroup>
        <p class="eyebrow">"Shepherd of the Dust"</p>
        <h1>{session.game.level.title}</h1>
        <p class="story">{session.game.level.story}</p>
      </hgroup>
      <panel.Progress/>
      <panel.Ledger/>
    </aside>
  </main>
}
