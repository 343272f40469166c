// The clamps that are on the wire, and the sliders that work the selected one or the whole tent.
import browser
import icons { Icon }

import ./picture/clamp_art { paint_of }
import ./rules/clamp { Pose }
import ./rules/clamps { Color }
import ./rules/reach { highest_reach }
import ./rules/tent { most_turn }
import ./rules/vector { vector }
import ./rules/wind { sheltered_height }
import ./session
import ./slider { Slider }

pub view ClampPanel() {
  <section class="clamps" tabindex="-1" on.mount={await reveal_when_needed(element)}>
    <header>
      <h2>"Clamps"</h2>
      <button class="small" disabled={not session.can_add_clamp} on.click={session.add_clamp()}>
        "Add a clamp"
      </button>
      <button class="small" disabled={session.clamp_count == 0} on.click={session.release_all()}>
        "Release all"
      </button>
    </header>
    if session.clamp_count > 0 {
      <HoistSlider/>
      <div class="clamp-chips">
        for color in session.colors_in_use key color.name { <Chip color={color}/> }
      </div>
    }
    if session.selected is some(selected) {
      // Each clamp gets sliders of its own, so that a drag on one can't carry over to the next.
      <div key={selected.name}>
        <Sliders color={selected}/>
      </div>
    } else if session.clamp_count > 0 {
      <p class="muted">"That clamp slipped off. Choose another, or add one."</p>
    } else {
      <p class="muted">
        "It came out of its bag in two seconds. To get it back in, clamp two sides of the hoop, "
        "bring them together, and twist or roll one until the wire buckles."
      </p>
    }
  </section>
}

// On a phone, choosing the bag or the weather scrolls the sliders away. A first clamp brings them
// back.
fn reveal_when_needed(panel: HTMLElement) {
  loop {
    await until session.clamp_count > 0
    panel.scroll_into_view(block: :nearest)
    await until session.clamp_count == 0
  }
}

// This is above the chips, so that it stays where it is as they come and go.
view HoistSlider() {
  height = (session.bout.tent.height() * 100.0).round()

  <label class="hoist">
    <span>"Tent"</span>
    <Slider
      label="Tent height"
      least={sheltered_height * 100.0}
      most={highest_reach * 100.0}
      setting={height}
      on.slide={session.play(:hoist(value / 100.0 - session.bout.tent.height()))}
    />
    <b>"{height.to_int_clamped()} cm"</b>
  </label>
}

// Each color keeps its own column, so that no other's cross slides under a second click.
view Chip(color: Color) {
  <span class="clamp-chip" style.grid-column="{Int(color) + 1}">
    <button class="plain" aria-pressed={session.selected == color} on.click={session.select(color)}>
      <i style.background-color={paint_of(color)}></i>
      {color.name}
    </button>
    <button
      class="plain"
      aria-label="Release {color.name}"
      on.click={session.play(:release(color))}
    >
      <Icon name={icons.x}/>
    </button>
  </span>
}

view Sliders(color: Color) {
  live found = session.bout.tent.clamps.on_wire.get(color)?.goal

  fn aim(pose: Pose) { session.play(:aim(color, pose)) }

  goal = @found else return

  <TurnSlider label="Twist" angle={goal.twist} on.turn={aim(Pose { ..goal, twist: value })}/>
  <TurnSlider label="Roll" angle={goal.roll} on.turn={aim(Pose { ..goal, roll: value })}/>

  height = (goal.position.y * 100.0).round()

  <label class="slider">
    <span>"Height"</span>
    <Slider
      label="Height"
      least={2.0}
      most={highest_reach * 100.0}
      setting={height}
      on.slide={aim(Pose {
        ..goal,
        position: vector(goal.position.x, value / 100.0, goal.position.z),
      })}
    />
    <b>"{height.to_int_clamped()} cm"</b>
  </label>
}

view TurnSlider(label: Str, angle: F64, on.turn: F64) {
  (degrees, most) = (angle.to_degrees().round(), most_turn.to_degrees().round())

  <label class="slider">
    <span>{label}</span>
    <Slider
      label={label}
      least={-most}
      most={most}
      step={5.0}
      setting={degrees}
      on.slide={on.turn(value.to_radians())}
    />
    <b>"{degrees.to_int_clamped()}°"</b>
  </label>
}
