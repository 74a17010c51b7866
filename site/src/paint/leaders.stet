// Marks the few largest clumps with their orbits and sizes, since those are the ones to bring
// together.
import browser
import ../pace { Pace }
import ../rules/body { Body }
import ../rules/game { Game }
import ./camera { Camera }
import ./colors
import ./shapes { Pen }

const most_marked = 4
const smallest_marked = 25

fn leaders_of(bodies: [Body]) -> List<Body> {
  ranked = bodies.filter(body => body.size() >= smallest_marked).sorted_by(body => -body.size())
  ranked[..min(ranked.size, most_marked)]
}

pub fn paint_leaders(pen: Pen, camera: Camera, game: Game, pace: Pace) {
  pen.text_align = :center
  pen.text_baseline = :middle
  pen.font = "600 12px system-ui, sans-serif"
  for rank, body in leaders_of(game.dust.bodies) {
    color = if rank == 0 { colors.gentle } else { colors.moonlight }
    line = color.css(opacity: if rank == 0 { 0.3 } else { 0.1 })
    shapes.circle(pen, camera.center(), camera.pixels(body.motion.orbit), line)

    shown = pace.shown(game, body.motion)
    point = camera.point(shown.distance, shown.angle)
    above = point.y - camera.pixels(body.radius) - 10.0
    pen.stroke_style = colors.night.css(opacity: 0.8)
    pen.line_width = 3
    pen.stroke_text("{body.size()}", point.x, above)
    pen.fill_style = color.css()
    pen.fill_text("{body.size()}", point.x, above)
  }
}
