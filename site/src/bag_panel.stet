// The choice of bag, and how the tent measures up to it.
import icons { Icon }

import ./rules/bag { Bag }
import ./session
import ./trophies

pub view BagPanel() {
  <section>
    <h2>"Bag"</h2>
    <div class="bags">
      for bag in Bag.all {
        <button
          class="plain"
          aria-label={bag.title}
          aria-pressed={session.bout.bag == bag}
          on.click={if session.bout.bag != bag or session.bout.is_packed { session.start(bag) }}
        >
          <b>{bag.title}</b>
          <small>"{bag.width} × {bag.thickness} cm"</small>
          if trophies.card.best_for(bag) is some(seconds) {
            <small class="best success">"Best {seconds.to_fixed(1)} s"</small>
          } else {
            <small class="best muted">"Not packed"</small>
          }
        </button>
      }
    </div>
  </section>
}

pub view Gauges() {
  <Gauge label="Width" size={session.bout.extent.width} limit={session.bout.bag.width} full={250}/>
  <Gauge
    label="Thickness"
    size={session.bout.extent.thickness}
    limit={session.bout.bag.thickness}
    full={140}
  />
}

// The sizes are in centimeters, and `full` is the one that fills the bar.
view Gauge(label: Str, size: Int, limit: Int, full: Int) {
  <div class="gauge" class.fits={size <= limit}>
    <span>
      <Icon name={if size <= limit { icons.check } else { icons.x }}/>{label}
    </span>
    <span class="reading"><b>"{size}"</b>" / {limit} cm"</span>
    <div class="bar">
      <div style.width="{min(100, 100 * size / full)}%"></div>
      <i style.left="{100 * limit / full}%"></i>
    </div>
  </div>
}

pub view Victory() {
  (bag, extent, seconds) = (session.bout.bag, session.bout.extent, session.bout.seconds())

  <div class="victory">
    <h2>"Zipped!"</h2>
    <p role="status">
      "{extent.width} cm wide and {extent.thickness} cm thick, in {seconds.to_fixed(1)} s."
    </p>
    <div class="row">
      if session.had_help {
        <button class="primary" autofocus on.click={session.start(bag)}>"Your turn"</button>
      } else if bag.next_smaller() is some(smaller) {
        <button class="primary" autofocus on.click={session.start(smaller)}>
          "Try a smaller bag"
        </button>
      }
      <button on.click={session.unzip()}>"Unzip it"</button>
    </div>
  </div>
}
