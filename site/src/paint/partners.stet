// Circles the two bodies of a merger that's being watched, each for as long as it exists.
import browser
import ../pace { Pace }
import ../rules/game { Game }
import ../rules/history { Merger }
import ./camera { Camera }
import ./colors
import ./shapes { Pen }

// The circle is this many pixels clear of its body, so that a single grain is easy to find.
pub const clearance = 9.0

pub fn paint_partners(pen: Pen, camera: Camera, game: Game, pace: Pace, merger: Merger) {
  pen.stroke_style = colors.pointer.css()
  pen.line_width = 3
  for lineage in [merger.larger, merger.smaller] {
    body = game.dust.body_of(lineage) else continue
    shown = pace.shown(game, body.motion)
    point = camera.point(shown.distance, shown.angle)
    shapes.trace_circle(pen, point, camera.pixels(body.radius) + clearance)
    pen.stroke()
  }
}
