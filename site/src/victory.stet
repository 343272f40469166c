// The card that comes up once the tent is packed, and what it offers next.
import ./session

pub view Victory() {
  (bag, extent, seconds) = (session.bout.bag, session.bout.extent, session.bout.seconds())
  weather = session.bout.weather

  <div class="victory">
    <h2>"Zipped!"</h2>
    <b>"{bag.title} · {weather.title}"</b>
    <p role="status">
      "{extent.width} cm wide and {extent.thickness} cm thick, in {seconds.to_fixed(1)} s."
    </p>
    if session.bout.was_swapped and not session.had_help {
      <small>"The bag was swapped, so this sets no best time."</small>
    }
    <div class="row">
      if session.had_help {
        <button class="primary" autofocus on.click={session.start(bag)}>"Your turn"</button>
      } else if bag.next_smaller() is some(smaller) {
        <button class="primary" autofocus on.click={session.start(smaller)}>
          "Try a smaller bag"
        </button>
      }
      if bag.next_smaller() is none and weather.next_up() is some(wilder) {
        <button
          class.primary={not session.had_help}
          autofocus={not session.had_help}
          on.click={session.start_in(wilder)}
        >
          "Try {wilder.title}"
        </button>
      }
      <button on.click={session.unzip()}>"Unzip it"</button>
    </div>
  </div>
}
