// The choice of bag and weather, and how the tent measures up to the bag.
import icons { Icon }

import ./rules/bag { Bag }
import ./rules/weather { Weather }
import ./session
import ./trophies

pub view BagPanel() {
  <section>
    <h2>"Bag and weather"</h2>
    <div class="bags">
      for bag in Bag.all {
        <button
          class="plain"
          aria-label={bag.title}
          aria-pressed={session.bout.bag == bag}
          on.click={session.choose_bag(bag)}
        >
          <b>{bag.title}</b>
          <small>"{bag.width} × {bag.thickness} cm"</small>
          if trophies.card.best_for(bag, session.bout.weather) is some(seconds) {
            <small class="best success">"Best {seconds.to_fixed(1)} s"</small>
          } else {
            <small class="best muted">"No best time"</small>
          }
        </button>
      }
    </div>
    <div class="weathers">
      for weather in Weather.all {
        <button
          class="plain"
          aria-pressed={session.bout.weather == weather}
          on.click={
            if session.bout.weather != weather or session.bout.is_packed {
              session.start_in(weather)
            }
          }
        >
          <Icon name={icon_of(weather)}/><b>{weather.title}</b>
        </button>
      }
    </div>
  </section>
}

table icon_of(weather: Weather) -> icons.Drawing {
  :calm   => icons.sun
  :breezy => icons.wind
  :gale   => icons.tornado
}

pub view Gauges() {
  <Gauge label="Width" size={session.bout.extent.width} limit={session.bout.bag.width} full={250}/>
  <Gauge
    label="Thickness"
    size={session.bout.extent.thickness}
    limit={session.bout.bag.thickness}
    full={140}
  />
}

// The sizes are in centimeters, and `full` is the one that fills the bar.
view Gauge(label: Str, size: Int, limit: Int, full: Int) {
  <div class="gauge" class.fits={size <= limit}>
    <span>
      <Icon name={if size <= limit { icons.check } else { icons.x }}/>{label}
    </span>
    <span class="reading"><b>"{size}"</b>" / {limit} cm"</span>
    <div class="bar">
      <div style.width="{min(100, 100 * size / full)}%"></div>
      <i style.left="{100 * limit / full}%"></i>
    </div>
  </div>
}
