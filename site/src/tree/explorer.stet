// A family tree as a picture and as a list, either of which picks out a merger.
import icons { Icon }
import extra/tree_view
import extra/zoomable { Zoomable }
import ../rules/family { Ancestor }
import ../rules/history { Merger }
import ./picture { Picture }
import ./story

pub view Explorer(title: Str, family: List<Ancestor>, first_picked: Merger?, on.watch: Merger) {
  var selected: Int? = if first_picked is some(merger) {
    story.place_of(family, merger)
  } else {
    none
  }

  live items = story.outline(family)
  live selected_id: Text? = if @selected is some(place) { "{place}" } else { none }
  live told = if @selected is some(place) { story.tell(family, place) } else { none }

  <section class="explorer" aria-label="Family tree">
    <header>
      <h2>{title}</h2>
      <p class="told" role="status">
        {
          @told
            else "Each thread is a grain, and each join is a merger. Pick a dot or a row to read more."
        }
      </p>
      if @selected is not none {
        <button class="small" on.click={@selected = none}>"Whole tree"</button>
      }
    </header>
    <div class="chart">
      <Zoomable label="Picture of the family tree" fills>
        <Picture family={family} selected={@selected} on.select={@selected = value}/>
      </Zoomable>
      if @selected is some(place) and story.merger_at(family, place) is some(merger) {
        <button class="watch" on.click={on.watch(merger)}>
          <Icon name={icons.play}/>
          "Watch this merger"
        </button>
      }
    </div>
    <div class="mergers">
      <h3 class="eyebrow">"What it took in, latest first"</h3>
      <tree_view.Tree
        items={@items}
        label="Mergers"
        selects_branches
        selected={@selected_id}
        on.select={@selected = value.to_int()}
      />
    </div>
  </section>
}
