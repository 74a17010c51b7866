// A world's portrait, made of its own grains. Each clump that it took in is one patch of the disc.
import browser
import math { pi }
import ../rules/family { Ancestor }
import ./camera { Point }
import ./colors
import ./shapes { Pen }

// Turning by this angle each time spreads things evenly, as it does a sunflower's seeds.
const golden_angle = pi * (3.0 - 5.0.sqrt())

// `shade` sets a large patch apart from its neighbors, and runs from -1 to 1.
data Patch { seats: List<Point> = [], shade: F64 = 0.0 }

data Dab { seat: Point, birth_orbit: F64, shade: F64 }

// Fills a disc of radius 1, and cuts it in two for each merger, back to the single grains.
fn dabs(family: [Ancestor]) -> List<Dab> {
  size = family[0].lineage.size
  var patches = List.filled(family.size, Patch {}), found = List<Dab>()
  patches[0].seats = List.filled_by(size, n => {
    (radius, angle) = (((F64(n) + 0.5) / F64(size)).sqrt(), F64(n) * golden_angle)
    Point { x: radius * angle.cos(), y: radius * angle.sin() }
  })

  for place, ancestor in family {
    Patch { seats, shade } = replace(edit patches[place], Patch {})
    if ancestor.birth is some(birth) {
      (x, y) = ((F64(place) * golden_angle).cos(), (F64(place) * golden_angle).sin())
      sorted = seats.sorted_by(seat => ((seat.x * x + seat.y * y) * 1000.0).to_int_clamped())
      cut = birth.merger.larger.size
      patches[birth.larger] = Patch { seats: sorted[..cut], shade }
      patches[birth.smaller] = Patch {
        seats: sorted[cut..],
        shade: if sorted.size - cut > 5 { x } else { shade },
      }
    } else {
      found.push(Dab { seat: seats[0], birth_orbit: ancestor.lineage.birth_orbit, shade })
    }
  }

  found
}

pub fn paint_portrait(pen: Pen, side: F64, family: [Ancestor]) {
  paint_dabs(pen, side, dabs(family), family[0].lineage.birth_orbit)
}

// A portrait that's small enough to save, with a byte for each of a dab's four numbers.
pub fn miniature(family: [Ancestor]) -> List<u8> {
  numbers = dabs(family).flat_map(dab => [dab.seat.x, dab.seat.y, dab.birth_orbit - 1.0, dab.shade])
  numbers.map(number => u8((127.5 * (number + 1.0)).round().to_int_clamped(0, 255)))
}

fn dabs_in(bytes: [u8]) -> List<Dab> {
  numbers = bytes.map(byte => F64(byte) / 127.5 - 1.0)
  List.filled_by(numbers.size / 4, n => Dab {
    seat: Point { x: numbers[4 * n], y: numbers[4 * n + 1] },
    birth_orbit: numbers[4 * n + 2] + 1.0,
    shade: numbers[4 * n + 3],
  })
}

pub fn paint_miniature(pen: Pen, side: F64, bytes: [u8]) {
  found = dabs_in(bytes)
  if found.is_empty() { return }
  paint_dabs(pen, side, found, found.sum(dab => dab.birth_orbit) / F64(found.size))
}

fn paint_dabs(pen: Pen, side: F64, grains: [Dab], birth_orbit: F64) {
  (center, radius) = (Point { x: side / 2.0, y: side / 2.0 }, side * 0.36)
  air = colors.of_dust(birth_orbit)
  shapes.glow(pen, center, side * 0.5, air, 1.0)
  shapes.disc(pen, center, radius * 1.035, air.css(opacity: 0.25))
  shapes.disc(pen, center, radius, air.css())

  pen.save()
  pen.clip()
  dab_radius = 1.5 * radius / F64(grains.size).sqrt()
  for dab in grains {
    tint = if dab.shade > 0.0 { colors.gentle } else { colors.night }
    color = colors.of_dust(dab.birth_orbit).toward(tint, dab.shade.abs() * 0.45)

    // The grains crowd toward the rim, as they would on a ball.
    from_middle = dab.seat.x.hypot(dab.seat.y)
    stretch = radius * (from_middle * 1.25).sin() / (1.25.sin() * from_middle)
    point = Point { x: center.x + dab.seat.x * stretch, y: center.y + dab.seat.y * stretch }
    shapes.disc(pen, point, dab_radius, color.css(opacity: 0.8))
  }

  pen.restore()
  shapes.shade(pen, center, radius, Point { x: 0.0, y: side * 0.15 })
}
