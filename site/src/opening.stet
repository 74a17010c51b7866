// Starts games and opens kept ones, with the questions that come first.
import locale
import widgets/dialog
import ./input/pointer
import ./notices
import ./records
import ./rules/game { Status }
import ./rules/kept { Flaw, Kept, Restoring }
import ./rules/recording { Recording }
import ./session
import ./unfinished
import ./words
import ./worlds { World }

// This many steps take a few hundredths of a second, after which the page gets a turn.
const steps_at_a_time = 400

// This runs from 0 to 1 while a kept game is being played again.
var share_done: F64? = none

pub action begin(number: Int, layout: Int? = none) {
  skip if running

  unfinished.read_again()
  if unfinished.saved_text is none or await may_replace() { session.begin(number, layout: layout) }
}

fn may_replace() -> Bool {
  name = if unfinished.saved_game is some(saved) {
    "game of {saved.game.ring}, at {words.clock(saved.seconds)},"
  } else {
    "game"
  }

  await ask("Start a new game?", "Your unfinished {name} will be gone.", "Start new game")
}

pub action continue_game() {
  skip if running

  unfinished.read_again()
  seen = unfinished.saved_text else return
  {
    saved = unfinished.saved_game else fail Flaw.damaged
    session.take_up(await restore(saved.game, :growing), saved)
  } catch Flaw(flaw) {
    if await may_delete_flawed("game", flaw) { unfinished.delete(seen) }
  }
}

pub action open_world(world: World) {
  skip if running

  pointer.settle()
  {
    kept =
      await worlds.read_game(world.key) else return notices.warn("That world couldn't be read.")

    session.show_world(await restore(kept, :grown))
  } catch Flaw(flaw) {
    if await may_delete_flawed("world", flaw) { await records.rescue_and_delete(world) }
  }
}

pub action delete_world(world: World) {
  skip if running

  name = world.card?.name else "this damaged world"
  born = if world.born is some(at) { "It was born on {locale.date_time(at)}. " } else { "" }
  if await ask("Delete {name}?", "{born}Your best times and medals will stay.", "Delete it") {
    await records.rescue_and_delete(world)
  }
}

fn restore(kept: Kept, status: Status) -> Recording {
  pointer.settle()
  var restoring = Restoring(kept)
  while not restoring.is_done() {
    @share_done = restoring.share_done()
    await sleep(1ms)
    restoring.advance(steps_at_a_time)
  }

  @share_done = none
  recording = restoring.finish()
  if recording.game.status() != status { fail Flaw.damaged }
  recording
}

fn cancel() {
  continue_game.stop()
  open_world.stop()
  @share_done = none
}

fn may_delete_flawed(noun: Str, flaw: Flaw) -> Bool {
  reason = match flaw {
    :damaged => "What was saved for it is damaged."
    :plays_differently => "It no longer plays out as it did. Its ring may have been retuned."
  }

  await ask("This {noun} can't be opened", reason, "Delete it")
}

// The second half of a double click must neither answer the question nor land on what's under it.
fn ask(title: Str, detail: Str, accept: Str) -> Bool {
  pointer.settle()
  is_accepted = await dialog.confirm(
    title,
    detail: detail,
    accept: accept,
    decline: "Keep it",
    is_destructive: true,
  )
  pointer.settle()
  is_accepted
}

pub view Dialogs() {
  <dialog.ConfirmDialog/>
  if @share_done is some(share) {
    <dialog.AlertDialog class="opening" aria-label="Opening" on.close={cancel()}>
      <h2>"Opening…"</h2>
      <progress aria-label="Opened so far" value={share}></progress>
      <button on.click={cancel()}>"Cancel"</button>
    </dialog.AlertDialog>
  }
}
