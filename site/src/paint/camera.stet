// Converts between places in the ring and pixels on the canvas.

// The picture always has room for this much around the star.
const visible_radius = 1.6

pub data Point { x: F64, y: F64 }

// The moon is straight above the star when `turn` is zero, and everything orbits counterclockwise.
pub data Camera { width: F64, height: F64, turn: F64 = 0.0 }

pub fn Camera.center(self) -> Point { Point { x: @width / 2.0, y: @height / 2.0 } }

pub fn Camera.pixels(self, length: F64) -> F64 {
  length * min(@width, @height) / 2.0 / visible_radius
}

pub fn Camera.point(self, distance: F64, angle: F64) -> Point {
  radius = @pixels(distance)
  Point {
    x: @width / 2.0 - radius * (angle + @turn).sin(),
    y: @height / 2.0 - radius * (angle + @turn).cos(),
  }
}

// How far from the star a pixel is.
pub fn Camera.distance_at(self, point: Point) -> F64 {
  (point.x - @width / 2.0).hypot(point.y - @height / 2.0) / max(@pixels(1.0), 1.0)
}

test "the star is in the middle, with the moon above it" {
  camera = Camera { width: 1000.0, height: 640.0 }
  expect camera.point(1.5, 0.0) == Point { x: 500.0, y: 20.0 }
  expect camera.point(1.0, 1.0).x < 500.0
  expect camera.distance_at(Point { x: 620.0, y: 480.0 }).is_near(1.0, 1e-9)
}
