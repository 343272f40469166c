// Keeps the player's best times, and shows the shapes that they've made. A lesson earns nothing.
import storage

import ./rules/scorecard { Scorecard }
import ./rules/shape { Shape }
import ./session

live saved = storage.slot("scorecard", Scorecard {})
pub live card = @saved.value

task record_time {
  run while session.bout.is_packed and not session.had_help

  won = session.bout
  @saved.change(it => it.add_win(won))
}

// A shape has to be held for a moment, since a bursting tent flashes through all of them.
task record_shape {
  run while session.clamp_count > 1 and not session.had_help
  restart on session.shape

  await sleep(500ms)
  made = session.shape
  if not @card.has_made(made) { @saved.change(it => it.add_shape(made)) }
}

pub view ShapePanel() {
  <section>
    <header>
      <h2>"Shapes"</h2><span class="muted shape-now">"Now: {session.shape.title}"</span>
    </header>
    <ul class="shapes">
      <Trophy shape={:saddle}><path d="M8 8C12 30 48 30 52 8C58 20 44 34 30 34S2 20 8 8Z"/></Trophy>
      <Trophy shape={:eight}>
        <path d="M30 20C20 2 6 8 6 20S20 38 30 20S54 8 54 20S40 38 30 20Z"/>
      </Trophy>
      <Trophy shape={:coils}>
        for y in [14, 20, 26] { <ellipse cx="30" cy={y} rx="17" ry="8"/> }
      </Trophy>
    </ul>
  </section>
}

view Trophy(shape: Shape, children: view()) {
  is_made = @card.has_made(shape)

  <li class.made={is_made} class.current={session.shape == shape}>
    <svg viewBox="0 0 60 40" aria-hidden="true">children()</svg>
    <b>{shape.title}</b>
    <small>
      if is_made { "Made" } else { "Not yet" }
    </small>
  </li>
}
