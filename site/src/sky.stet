// The canvas, on which the ring is painted and the moon is steered.
import browser
import ./input/pointer { Grip }
import ./paint/backdrop
import ./paint/bodies
import ./paint/camera { Camera, Point }
import ./paint/leaders
import ./paint/moon
import ./paint/partners
import ./paint/shapes { Pen }
import ./paint/sparks
import ./paint/wake
import ./session
import ./turning

pub view Sky() {
  <Grip class="sky" orbit_under={orbit_under} on.wheel={pointer.roll(event)}>
    <canvas role="img" aria-label="The ring" on.mount={await animate(element)}></canvas>
  </Grip>
}

fn orbit_under(event: PointerEvent) -> F64 {
  camera = Camera { width: event.width, height: event.height }
  camera.distance_at(Point { x: event.x, y: event.y })
}

fn animate(canvas: HTMLCanvasElement) {
  pen = canvas.get_context("2d") else return
  loop {
    _ = await Window.next_frame()
    camera = fit(canvas, pen)
    if camera.pixels(1.0) > 0.0 { paint(pen, camera) }
  }
}

// Gives the canvas a pixel for each of the screen's, and clears it.
fn fit(canvas: HTMLCanvasElement, pen: Pen) -> Camera {
  (width, height) = (F64(canvas.client_width), F64(canvas.client_height))
  density = min(window.device_pixel_ratio, 2.0)
  (across, down) = ((width * density).to_int_clamped(), (height * density).to_int_clamped())
  if canvas.width != across or canvas.height != down {
    canvas.width = across
    canvas.height = down
  }

  pen.set_transform(density, 0, 0, density, 0, 0)
  pen.clear_rect(0, 0, width, height)
  Camera { width, height, turn: turning.turn }
}

fn paint(pen: Pen, camera: Camera) {
  game = session.game
  pace = session.scene.pace
  (seconds, moon_orbit) = (pace.shown_seconds(game), pace.shown_moon(game))
  backdrop.paint_far_stars(pen, Camera { ..camera, turn: seconds * -0.02 })
  backdrop.paint_star(pen, camera, game.heat(), seconds)
  backdrop.paint_limits(pen, camera, game.heat())
  wake.paint_rough_band(pen, camera, moon_orbit, session.rough_gap)
  wake.paint_ripples(pen, camera, moon_orbit, game.heat(), session.rough_gap)
  bodies.paint_dust(pen, camera, game, pace)
  sparks.paint_sparks(pen, camera, session.scene.recent.sparks)
  if session.picked is some(merger) { partners.paint_partners(pen, camera, game, pace, merger) }
  leaders.paint_leaders(pen, camera, game, pace)
  moon.paint_moon(pen, camera, moon_orbit, session.aim)
  if game.status() == :grown and game.dust.largest() is some(world) {
    sparks.paint_birth(pen, camera, world.motion, session.scene.ending_share)
  }
}
