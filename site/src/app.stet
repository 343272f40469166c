import icons { Icon }

import ./bag_panel { BagPanel, Gauges }
import ./clamp_panel { ClampPanel }
import ./close_up { CloseUp }
import ./coach { Coach }
import ./fanfare
import ./help { Help }
import ./keyboard
import ./picture/bag_art { packing_end }
import ./session
import ./slider
import ./stage { Stage }
import ./trophies { ShapePanel }
import ./victory { Victory }
import ./windsock { Windsock }

view Page() {
  <main class="light" on.keydown={keyboard.press(event)}>
    <section class="stage">
      <Stage/>
      <h1>"The Pop-Up Tent"</h1>
      if session.is_bundle { <CloseUp/> }
      <div class="instruments">
        <div class="gauges"><Gauges/></div>
        <Windsock/>
      </div>
      if not session.bout.is_packed { <Coach/> }
      if session.seconds_packed >= packing_end { <Victory/> }
    </section>
    <aside on.scroll={slider.note_scrolling()}>
      <BagPanel/>
      <ClampPanel/>
      <ShapePanel/>
      <Tally/>
      <footer>
        <button class="primary" on.click={session.show_me()}>
          <Icon name={icons.play}/>"Show me"
        </button>
        <button on.click={session.start(session.bout.bag)}>"Start over"</button>
        <button
          class="ghost icon end"
          aria-label="Sound"
          aria-pressed={fanfare.is_sound_on}
          on.click={fanfare.toggle_sound()}
        >
          <Icon name={if fanfare.is_sound_on { icons.volume_2 } else { icons.volume_x }}/>
        </button>
        <Help/>
      </footer>
    </aside>
  </main>
}

view Tally() {
  <dl class="tally">
    <div><dt>"Time"</dt><dd>"{session.bout.seconds().to_fixed(1)} s"</dd></div>
    <div><dt>"Wound up"</dt><dd>"{session.bout.tent.wire.stored_energy().to_fixed(0)} J"</dd></div>
    <div class="bursts"><dt>"Bursts"</dt><dd>"{session.bout.tent.bursts.count}"</dd></div>
  </dl>
}
