import ./bag_panel { BagPanel, Gauges, Victory }
import ./clamp_panel { ClampPanel }
import ./coach { Coach }
import ./picture/bag_art { packing_end }
import ./session
import ./stage { Stage }

view Page() {
  <main class="light">
    <section class="stage">
      <Stage/>
      <h1>"The Pop-Up Tent"</h1>
      <div class="gauges"><Gauges/></div>
      if not session.bout.is_packed { <Coach/> }
      if session.seconds_packed >= packing_end { <Victory/> }
    </section>
    <aside>
      <BagPanel/>
      <ClampPanel/>
    </aside>
  </main>
}
