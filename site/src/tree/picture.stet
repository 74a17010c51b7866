// The picture of a family tree, in which each body is a stream that flows into the one it joined.
import browser
import ../paint/colors
import ../rules/family { Ancestor }
import ../words
import ./layout { Spot }

const width = 900.0
const height = 740.0

// These are the edges of the part that the streams run in.
const left = 22.0
const right = 846.0
const top = 36.0
const bottom = 730.0

const widest_stream = 18.0

// Labels and dots have their usual size in a picture that's at least this many pixels wide. In a
// narrower one they shrink no further, so that they can still be read and pressed.
const roomy_pixels = 720.0

fn x_of(share: F64) -> F64 { (left + share * (right - left)).round_to(1) }
fn y_of(spot: Spot) -> F64 { (top + spot.y * (bottom - top)).round_to(1) }

// A stream runs level for most of its life, and then bends toward its child. A short one has
// no room to bend.
fn stream(from: Spot, to: Spot) -> Text {
  (x, y, end_x, end_y) = (x_of(from.x), y_of(from), x_of(to.x), y_of(to))
  if end_x - x < 14.0 { return "M{x} {y}L{end_x} {end_y}" }
  bend = max(x, end_x - 40.0 - 2.0 * (end_y - y).abs()).round_to(1)
  middle = ((bend + end_x) / 2.0).round_to(1)
  "M{x} {y}H{bend}C{middle} {y} {middle} {end_y} {end_x} {end_y}"
}

fn thickness(size: Int, world_size: Int) -> F64 {
  (widest_stream * (F64(size) / F64(world_size)).pow(0.55)).round_to(2)
}

// The times that are marked along the top. There are never more than eight.
fn ticks(age: F64) -> List<F64> {
  step =
    [5.0, 10.0, 15.0, 30.0].first_where(it => age < 8.0 * it) else (60.0 * (age / 479.0).ceil())
  List.filled_by((age / step).floor().to_int_clamped(0, 8) + 1, n => F64(n) * step)
}

expect ticks(65.0) == [0.0, 10.0, 20.0, 30.0, 40.0, 50.0, 60.0]
expect ticks(0.5) == [0.0] and ticks(500.0) == [0.0, 120.0, 240.0, 360.0, 480.0]

// `selected` is the place of an ancestor whose branch is picked out.
pub view Picture(family: List<Ancestor>, selected: Int?, on.select: Int) {
  var pixels = roomy_pixels
  live enlargement = roomy_pixels / @pixels.clamp(200.0, roomy_pixels)

  // Larger labels need a margin above and to the left.
  live margin = 16.0 * (@enlargement - 1.0)
  live spots = layout.lay_out(family)
  live is_lit = layout.branch_of(family, selected else 0)
  live world_size = family[0].lineage.size
  live age = max(family[0].born_at(), 0.001)

  <svg
    class="family-tree"
    viewBox="{-@margin} {-@margin} {width + @margin} {height + @margin}"
    style.font-size="{16.0 * @enlargement}px"
    on.mount={ResizeObserver(_ => @pixels = F64(element.client_width)).observe(element)}
  >
    for time in ticks(@age) key "{time}" {
      x = x_of(time / @age)
      <line class="tick" x1={x} x2={x} y1={top - 8.0} y2={bottom}/>
      <text class="time" x={x} y={top - 16.0}>{words.clock(time)}</text>
    }
    for from_end in 0..family.size {
      // The thin early streams are drawn first, so that the thick ones lie on top.
      place = family.size - 1 - from_end
      ancestor = family[place]
      child = ancestor.child else continue
      <path
        class.grain={ancestor.birth is none}
        class.dim={not @is_lit[place]}
        d={stream(@spots[place], @spots[child])}
        stroke="{colors.of_dust(ancestor.lineage.birth_orbit).for_markup()}"
        stroke-width={thickness(ancestor.lineage.size, @world_size)}
      />
    }
    <circle class="world" cx={x_of(1.0)} cy={y_of(@spots[0])} r="13"/>
    for place in layout.landmarks(family, @spots, 12, 0.06 * @enlargement) {
      child = family[place].child else continue
      (x, y) = (x_of(@spots[child].x), y_of(@spots[child]))
      size = family[child].lineage.size.with_commas()
      <g
        class="landmark"
        role="button"
        tabindex="0"
        aria-label="The merger that made {size} at {words.clock(family[child].born_at())}"
        aria-pressed={selected == place}
        on.click={on.select(place)}
        on.keydown.enter={on.select(place)}
      >
        <circle class="reach" cx={x} cy={y} r={16.0 * @enlargement}/>
        <circle cx={x} cy={y} r={4.5 * @enlargement}/>
        <text x={x} y={y - @enlargement * if child == 0 { 20.0 } else { 12.0 }}>
          {size}
        </text>
      </g>
    }
  </svg>
}
