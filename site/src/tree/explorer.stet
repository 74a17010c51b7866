// A family tree as a picture and as a list, either of which picks out a merger.
import browser
import icons { Icon }
import extra/tree_view
import extra/zoomable { Zoomable }
import ../rules/family { Ancestor }
import ../rules/history { Merger }
import ./picture { Picture }
import ./story

const invitation =
  "Each thread is a grain, and each join is a merger. Pick a dot or a row to read more."

pub view Explorer(title: Str, family: List<Ancestor>, first_picked: Merger?, on.watch: Merger) {
  var selected: Int? = if first_picked is some(merger) {
    story.place_of(family, merger)
  } else {
    none
  }

  live items = story.outline(family)
  live selected_id: Text? = if @selected is some(place) { "{place}" } else { none }
  live told = if @selected is some(place) { story.tell(family, place) } else { none }

  // The list shows its picked row by scrolling all that's round it too, so that's put back.
  action pick_dot(place: Int) {
    restart if running

    section = document.query_selector(".explorer") else return
    (page_top, section_top) = (window.scroll_y, section.scroll_top)
    @selected = place
    await next_draw()
    section.scroll_top = section_top
    window.scroll_to(0.0, page_top)
  }

  // The header keeps room for all that it may hold, so that a pick doesn't push the picture along.
  <section class="explorer" aria-label="Family tree">
    <header>
      <h2>{title}</h2>
      <p class="told" role="status" data-invitation={invitation} data-longest={story.longest}>
        <span>{@told else invitation}</span>
      </p>
      <button class="small" class.unseen={@selected is none} on.click={@selected = none}>
        "Whole tree"
      </button>
    </header>
    <div class="chart">
      <Zoomable label="Picture of the family tree" fills>
        <Picture family={family} selected={@selected} on.select={pick_dot(value)}/>
      </Zoomable>
      if @selected is some(place) and story.merger_at(family, place) is some(merger) {
        <button class="watch" on.click={on.watch(merger)}>
          <Icon name={icons.play}/>
          "Watch this merger"
        </button>
      }
    </div>
    <div class="mergers">
      <h3 class="eyebrow">"What it took in, latest first"</h3>
      <tree_view.Tree
        items={@items}
        label="Mergers"
        selects_branches
        selected={@selected_id}
        on.select={@selected = value.to_int()}
      />
    </div>
  </section>
}
