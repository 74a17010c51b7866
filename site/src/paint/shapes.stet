// Circles, glows and lit spheres.
import browser
import math { tau }
import ./camera { Point }
import ./colors { Color }

pub type Pen = CanvasRenderingContext2D

pub fn trace_circle(pen: Pen, center: Point, radius: F64) {
  pen.begin_path()
  pen.arc(center.x, center.y, max(radius, 0.0), 0, tau)
}

pub fn disc(pen: Pen, center: Point, radius: F64, style: Str) {
  pen.fill_style = style
  trace_circle(pen, center, radius)
  pen.fill()
}

pub fn circle(pen: Pen, center: Point, radius: F64, style: Str, dashes: [F64] = []) {
  pen.stroke_style = style
  pen.line_width = 1
  pen.set_line_dash(dashes)
  trace_circle(pen, center, radius)
  pen.stroke()
  pen.set_line_dash(List<F64>())
}

// A light that's brightest in the middle, and fades to nothing at `radius`.
pub fn glow(pen: Pen, center: Point, radius: F64, color: Color, opacity: F64) {
  light = pen.create_radial_gradient(center.x, center.y, 0, center.x, center.y, max(radius, 0.0))
  light.add_color_stop(0, color.css(opacity: opacity))
  light.add_color_stop(0.3, color.css(opacity: opacity * 0.4))
  light.add_color_stop(0.65, color.css(opacity: opacity * 0.09))
  light.add_color_stop(1, color.css(opacity: 0.0))
  pen.fill_style = light
  trace_circle(pen, center, radius)
  pen.fill()
}

// Lays day and night over a ball that's lit from `light`.
pub fn shade(pen: Pen, center: Point, radius: F64, light: Point) {
  reach = 0.6 * radius / max((light.x - center.x).hypot(light.y - center.y), 1.0)
  noon = Point {
    x: center.x + (light.x - center.x) * reach,
    y: center.y + (light.y - center.y) * reach,
  }

  day = pen.create_radial_gradient(noon.x, noon.y, 0, noon.x, noon.y, radius * 1.55)
  day.add_color_stop(0, "rgb(255 244 214 / 0.4)")
  day.add_color_stop(0.4, "rgb(60 50 90 / 0.04)")
  day.add_color_stop(1, colors.night.css(opacity: 0.92))
  pen.fill_style = day
  trace_circle(pen, center, radius)
  pen.fill()
}
