// The canvases, and the loop that runs each frame.
import browser

import ./picture/brush { Brush }
import ./picture/camera { Camera }
import ./picture/campsite { paint_campsite }
import ./picture/tent_art { paint_shadow, paint_tent }
import ./session
import ./viewpoint

pub view Stage() {
  <canvas aria-hidden="true" on.mount={await keep_backdrop(element)}></canvas>
  <canvas id="scene" role="img" aria-label="The tent" on.mount={await animate(element)}></canvas>
}

// The backdrop has a canvas of its own, since it only changes when the camera does.
fn keep_backdrop(canvas: HTMLCanvasElement) {
  var painted: Camera? = none
  loop {
    await until viewpoint.camera != painted
    painted = viewpoint.camera
    if Brush.on(canvas, viewpoint.camera) is some(brush) { paint_campsite(brush) }
  }
}

fn animate(canvas: HTMLCanvasElement) {
  var last_frame = await Window.next_frame()
  loop {
    viewpoint.resize(F64(canvas.client_width), F64(canvas.client_height))
    if Brush.on(canvas, viewpoint.camera) is some(brush) { paint(brush) }

    // A hidden tab gets no frames, so a long gap counts as a short one.
    now = await Window.next_frame()
    tick(min(now - last_frame, 50.0) / 1000.0)
    last_frame = now
  }
}

fn tick(seconds: F64) { session.tick(seconds) }

fn paint(brush: Brush) {
  wire = session.bout.tent.wire
  web = session.skin.web(wire.hoop)
  paint_shadow(brush, web)
  paint_tent(brush, web, wire)
}
