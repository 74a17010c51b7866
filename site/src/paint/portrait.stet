// A world's portrait, made of its own grains. Each clump that it took in is one patch of the disc.
import browser
import math { pi }
import ../rules/family { Ancestor }
import ./camera { Point }
import ./colors
import ./shapes { Pen }

// Turning by this angle each time spreads things evenly, as it does a sunflower's seeds.
const golden_angle = pi * (3.0 - 5.0.sqrt())

// `shade` sets a large patch apart from its neighbors, and runs from -1 to 1.
data Patch { seats: List<Point> = [], shade: F64 = 0.0 }

data Dab { seat: Point, birth_orbit: F64, shade: F64 }

// Fills a disc of radius 1, and cuts it in two for each merger, back to the single grains.
fn dabs(family: [Ancestor]) -> List<Dab> {
  size = family[0].lineage.size
  var patches = List.filled(family.size, Patch {}), found = List<Dab>()
  patches[0].seats = List.filled_by(size, n => {
    (radius, angle) = (((F64(n) + 0.5) / F64(size)).sqrt(), F64(n) * golden_angle)
    Point { x: radius * angle.cos(), y: radius * angle.sin() }
  })

  for place, ancestor in family {
    Patch { seats, shade } = replace(edit patches[place], Patch {})
    if ancestor.birth is some(birth) {
      (x, y) = ((F64(place) * golden_angle).cos(), (F64(place) * golden_angle).sin())
      sorted = seats.sorted_by(seat => ((seat.x * x + seat.y * y) * 1000.0).to_int_clamped())
      cut = birth.merger.larger.size
      patches[birth.larger] = Patch { seats: sorted[..cut], shade }
      patches[birth.smaller] = Patch {
        seats: sorted[cut..],
        shade: if sorted.size - cut > 5 { x } else { shade },
      }
    } else {
      found.push(Dab { seat: seats[0], birth_orbit: ancestor.lineage.birth_orbit, shade })
    }
  }

  found
}

pub fn paint_portrait(pen: Pen, side: F64, family: [Ancestor]) {
  (center, radius) = (Point { x: side / 2.0, y: side / 2.0 }, side * 0.36)
  air = colors.of_dust(family[0].lineage.birth_orbit)
  shapes.glow(pen, center, side * 0.5, air, 1.0)
  shapes.disc(pen, center, radius * 1.035, air.css(opacity: 0.25))
  shapes.disc(pen, center, radius, air.css())

  pen.save()
  pen.clip()
  dab_radius = 1.5 * radius / F64(family[0].lineage.size).sqrt()
  for dab in dabs(family) {
    tint = if dab.shade > 0.0 { colors.gentle } else { colors.night }
    color = colors.of_dust(dab.birth_orbit).toward(tint, dab.shade.abs() * 0.45)

    // The grains crowd toward the rim, as they would on a ball.
    from_middle = dab.seat.x.hypot(dab.seat.y)
    stretch = radius * (from_middle * 1.25).sin() / (1.25.sin() * from_middle)
    point = Point { x: center.x + dab.seat.x * stretch, y: center.y + dab.seat.y * stretch }
    shapes.disc(pen, point, dab_radius, color.css(opacity: 0.8))
  }

  pen.restore()
  shapes.shade(pen, center, radius, Point { x: 0.0, y: side * 0.15 })
}
