// The canvases, and the loop that runs each frame.
import browser

import ./picture/brush { Brush }
import ./picture/camera { Camera }
import ./picture/campsite { paint_campsite }
import ./pointer
import ./rules/weather { Gust }
import ./scene
import ./session
import ./viewpoint

// The backdrop is slow to paint, so it follows a gust only 24 times a second.
live stir = session.blowing.map(gust => Gust { ..gust, age: gust.age / 60 * 60 })

pub view Stage() {
  <canvas id="backdrop" aria-hidden="true" on.mount={await keep_backdrop(element)}></canvas>
  <canvas
    id="scene"
    role="img"
    aria-label="The tent: {session.shape.title}"
    class.can-grab={pointer.hovered is not none}
    class.grabbing={pointer.is_grabbing}
    on.mount={await animate(element)}
    on.pointerdown={pointer.press(event)}
    on.pointermove={pointer.move(event)}
    on.pointerup={pointer.lift(event)}
    on.pointercancel={pointer.cancel(event)}
    on.pointerleave={pointer.leave()}
    on.wheel={pointer.scroll(event)}
  ></canvas>
}

// The backdrop has a canvas of its own, since it only changes when the camera does, or in a gust.
fn keep_backdrop(canvas: HTMLCanvasElement) {
  var painted: (Camera, Gust?)? = none
  loop {
    await until (viewpoint.camera, @stir) != painted
    painted = (viewpoint.camera, @stir)
    stirring = if scene.is_motion_reduced() { none } else { @stir }
    if Brush.on(canvas, viewpoint.camera) is some(brush) { paint_campsite(brush, stirring) }
  }
}

fn animate(canvas: HTMLCanvasElement) {
  var last_frame = await Window.next_frame()
  loop {
    viewpoint.resize(F64(canvas.client_width), F64(canvas.client_height))
    if Brush.on(canvas, viewpoint.camera) is some(brush) { scene.paint(brush, last_frame / 1000.0) }

    // A hidden tab gets no frames, so a long gap counts as a short one.
    now = await Window.next_frame()
    session.tick(min(now - last_frame, 50.0) / 1000.0)
    last_frame = now
  }
}
