// A folded tent is shown large in a picture of its own, so the scene never has to move under a
// finger. Presses go through it to the scene.
import browser

import ./picture/brush { Brush }
import ./picture/lens { Lens, paint_close_up }
import ./rules/bag
import ./rules/vector { Vector, up }
import ./session
import ./viewpoint

// The close-up goes in a corner on the left, within this many pixels of the side, and of the top or
// the foot.
const side_gap = 16.0
const end_gap = 72.0

type Corner = upper | lower

pub view CloseUp() {
  var corner = Corner.upper

  fn keep_up(canvas: HTMLCanvasElement) {
    var lens = Lens(), seconds = 1.0, last_frame = await Window.next_frame()
    loop {
      (width, height) = (F64(canvas.client_width), F64(canvas.client_height))
      @corner = [@corner, :upper, :lower].min_by(other => harm_in(other, width, height)) else :upper

      tent = session.bout.tent
      lens.follow(tent.wire, viewpoint.camera, seconds)
      if Brush.on(canvas, lens.camera(tent.wire.hoop, width, height)) is some(brush) {
        paint_close_up(brush, tent)
      }

      now = await Window.next_frame()
      seconds = (now - last_frame) / 1000.0
      last_frame = now
    }
  }

  <canvas
    class="close-up {@corner.name}"
    role="img"
    aria-label="A close-up of the wire"
    on.mount={await keep_up(element)}
  ></canvas>
}

// To hide the bag is worse than to hide the tent, which the close-up shows anyway.
fn harm_in(corner: Corner, width: F64, height: F64) -> (Bool, Bool) {
  (chosen, hoop) = (session.bout.bag, session.bout.tent.wire.hoop)
  (
    is_hidden(bag.position + up * (chosen.height() / 2.0), chosen.radius(), corner, width, height),
    is_hidden(hoop.center(), 0.35, corner, width, height),
  )
}

fn is_hidden(center: Vector, radius: F64, corner: Corner, width: F64, height: F64) -> Bool {
  pixel = viewpoint.camera.project(center)
  from_end = if corner == :upper { pixel.y } else { viewpoint.camera.height - pixel.y }
  reach = radius * pixel.scale
  pixel.x - reach < side_gap + width and from_end - reach < end_gap + height
}
