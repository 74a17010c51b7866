// The screen that lists the kept worlds.
import browser
import fields
import icons { Icon }
import locale
import extra/data_table
import ./opening
import ./paint/portrait
import ./session
import ./stars { Stars }
import ./words
import ./worlds { World }

const portrait_pixels = 128.0

// These are what a world can be sorted by.
data Row {
  key: Text,
  name: Text,
  ring: Text?,
  size: Int?,
  seconds: F64?,
  medals: Int?,
  born: Moment?,
}

Row is fields.Fields

fn row_of(world: World) -> Row {
  Row {
    key: world.key,
    name: world.card?.name else "Damaged world",
    ring: world.card?.ring,
    size: world.card?.size,
    seconds: world.card?.seconds,
    medals: world.card?.medals.size,
    born: world.born,
  }
}

pub view Gallery() {
  var listed: List<World>? = none
  var is_refused = false
  live columns = [
    data_table.column("name", "World"),
    data_table.column("ring", "Ring"),
    data_table.column("size", "Grains"),
    data_table.column("seconds", "Time"),
    data_table.column("medals", "Medals"),
    data_table.column("born", "Born"),
    data_table.actions_column("Delete"),
  ]
  live rows = @listed.map(all => all.map(row_of))
  live table = data_table.table(@rows, row => row.key, @columns, default_sort: "-born")

  task load {
    restart on worlds.changes

    listing = await worlds.list()
    @listed = listing.worlds
    @is_refused = not listing.has_files
  }

  <div class="gallery" tabindex="-1">
    <header>
      <h1>"Worlds"</h1>
      <button autofocus on.click={session.show_menu()}>
        <Icon name={icons.orbit}/>"All rings"
      </button>
    </header>
    if @is_refused {
      <p class="alert warning">
        "The browser won't let the page read its files, so worlds may be missing."
      </p>
    }
    if @listed?.size == 0 {
      <p class="empty">"This list is empty. Grow a world, and it will be kept here."</p>
    } else {
      <data_table.Table table={@table} label="Worlds" class="in-pane">
        view cell(row, field) {
          world = @listed?.first_where(it => it.key == row.key) else return
          <Cell world={world} name={row.name} field={field}/>
        }
      </data_table.Table>
      <data_table.Footer table={@table}/>
    }
  </div>
}

view Cell(world: World, name: Str, field: Str) {
  match (field, world.card) {
    ("name", _) => <button
      class="plain named"
      aria-label="Open {name}"
      on.click={opening.open_world(world)}
    >
      <Miniature dabs={world.card?.portrait else []}/>
      {name}
    </button>
    ("ring", some(card)) => "{card.ring}"
    ("size", some(card)) => "{card.size.with_commas()}"
    ("seconds", some(card)) => "{words.clock(card.seconds)}"
    ("medals", some(card)) => <Stars medals={card.medals}/>
    ("born", _) => if world.born is some(born) { "{locale.date_time(born)}" }
    ("actions", _) => <button
      class="ghost icon delete"
      aria-label="Delete {name}"
      on.click={opening.delete_world(world)}
    >
      <Icon name={icons.trash}/>
    </button>
    else => {}
  }
}

view Miniature(dabs: List<u8>) {
  <canvas
    class="miniature"
    aria-hidden="true"
    width={portrait_pixels}
    height={portrait_pixels}
    on.mount={
      if element.get_context("2d") is some(pen) {
        portrait.paint_miniature(pen, portrait_pixels, dabs)
      }
    }
  ></canvas>
}
