// A family tree as a picture and as a list, either of which picks out a merger.
import extra/tree_view
import extra/zoomable { Zoomable }
import ../rules/family { Ancestor }
import ./picture { Picture }
import ./story

pub view Explorer(title: Str, family: List<Ancestor>) {
  var selected: Int? = none
  live items = story.outline(family)
  live selected_id: Text? = if @selected is some(place) { "{place}" } else { none }
  live told = if @selected is some(place) { story.tell(family, place) } else { none }

  <section class="explorer" aria-label="Family tree">
    <header>
      <h2>{title}</h2>
      <p class="told" role="status">
        {
          @told
            else "Each thread is a grain, and each join is a merger. Pick a dot or a row to read more."
        }
      </p>
      if @selected is not none {
        <button class="small" on.click={@selected = none}>"Whole tree"</button>
      }
    </header>
    <div class="chart">
      <Zoomable label="Picture of the family tree" fills>
        <Picture family={family} selected={@selected} on.select={@selected = value}/>
      </Zoomable>
    </div>
    <div class="mergers">
      <h3 class="eyebrow">"What it took in, latest first"</h3>
      <tree_view.Tree
        items={@items}
        label="Mergers"
        selects_branches
        selected={@selected_id}
        on.select={@selected = value.to_int()}
      />
    </div>
  </section>
}
