import ./clamp_panel { ClampPanel }
import ./stage { Stage }

view Page() {
  <main class="light">
    <section class="stage">
      <Stage/>
      <h1>"The Pop-Up Tent"</h1>
    </section>
    <aside>
      <ClampPanel/>
    </aside>
  </main>
}
