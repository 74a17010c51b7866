// The screen on which a game is played, or replayed.
import ./controls
import ./panel
import ./session
import ./sky { Sky }

pub view Play() {
  <div class="game" class.replay={session.screen == :replay}>
    <div class="stage">
      <Sky/>
      <panel.Coach/>
      if session.screen == :replay {
        <p class="replay-mark eyebrow">"Replay"</p>
        if session.picked is some(merger) { <panel.Partners merger={merger}/> }
      }
      if session.screen == :play and session.is_paused {
        <div class="paused">
          <h2>"Paused"</h2>
          <button class="primary" on.click={session.resume()}>"Resume"</button>
        </div>
      }
    </div>
    <aside class="panel">
      <hgroup>
        <p class="eyebrow">"Shepherd of the Dust"</p>
        <h1>{session.game.level.title}</h1>
        <p class="story">{session.game.level.story}</p>
      </hgroup>
      <panel.Progress/>
      <panel.Ledger/>
      <panel.Collisions/>
      <controls.Controls/>
    </aside>
  </div>
}
