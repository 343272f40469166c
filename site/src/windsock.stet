// The warning of a gust: a countdown, and a windsock that points the way that it will blow.
import ./rules/vector { up }
import ./rules/weather { Gust }
import ./session
import ./viewpoint

// These go clockwise round the picture, since the player can look from any side.
const sides = [
  "left", "back left", "back", "back right", "right", "front right", "front", "front left",
]

pub view Windsock() {
  gust = session.bout.gust() else return
  degrees = degrees_in_picture(gust)
  side = sides[(degrees / 45.0).round().to_int_clamped().floor_mod(8)]

  <div class="windsock" class.blowing={gust.is_blowing()}>
    <svg viewBox="-30 -30 60 60" aria-hidden="true">
      <circle r="29"/>
      <g transform="rotate({degrees.to_fixed(0)})">
        <path class="cords" d="M-14-10L-24 0L-14 10"/>
        <path class="sock" d="M-14-10L26-3V3L-14 10Z"/>
        <path class="stripes" d="M-6-8.6L2-7.2V7.2L-6 8.6ZM10-5.8L18-4.4V4.4L10 5.8Z"/>
        <circle class="pole" cx="-24" r="3"/>
      </g>
    </svg>
    <div role="timer">
      if gust.is_blowing() {
        <b>"Gust! {gust.seconds_left().to_fixed(1)} s"</b>
      } else {
        <b>"Gust in {(-gust.seconds()).to_fixed(1)} s"</b>
      }
      <span>"from the {side}"</span>
    </div>
  </div>
}

// The way that it blows, clockwise from the right.
fn degrees_in_picture(gust: Gust) -> F64 {
  right = viewpoint.camera.right
  gust.heading().dot(right.cross(up)).atan2(gust.heading().dot(right)).to_degrees()
}
