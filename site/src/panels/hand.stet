// The roofs that the player has been dealt, and the seeds.
import icons { Icon }
import ../picture/units { Spot, placement }
import ../rules/frames { Frame }
import ../rules/roofs { Roof, Shape }
import ../session
import ../words

pub view Hand() {
  <div class="hand {session.town.mode.name}" role="group" aria-label="Your roofs">
    for place, shape in session.town.hand key place {
      <Card place={place} shape={shape} key={shape}/>
    }
    <button
      class="tool"
      data-tip="Swap the slopes"
      data-tip-keys="F"
      data-tip-side="top"
      aria-pressed={session.is_flipped}
      on.click={session.flip()}
    >
      <Icon name={icons.arrow_left_right}/>"Flip"
    </button>
    if session.town.mode == :free {
      <button
        class="tool"
        data-tip="Let the town grow by itself, with the chosen roof"
        data-tip-side="top"
        aria-pressed={session.is_growing}
        on.click={session.toggle_growing()}
      >
        <Icon name={if session.is_growing { icons.pause } else { icons.play }}/>"Grow"
      </button>
    }
    <Seeds/>
  </div>
}

view Seeds() {
  live count = session.town.seeds()

  <button
    class="plain seeds"
    disabled={@count == 0}
    data-tip={if @count > 0 { some("Plant a sapling") } else { none }}
    data-tip-keys="S"
    data-tip-side="top"
    aria-pressed={session.holds_seed}
    on.click={session.choose_seed()}
  >
    <Icon name={icons.bean}/>
    <b>{words.seeds(@count)}</b>
    <small>{words.next_seed(session.town)}</small>
  </button>
}

view Card(place: Int, shape: Shape) {
  live roof = Roof { shape, is_flipped: session.is_flipped }
  live percents = @roof.split(100)
  live left_percent = if @roof.is_flipped { @percents.1 } else { @percents.0 }

  <button
    class="plain roof-card"
    aria-pressed={session.card == place and not session.holds_seed}
    on.click={session.choose_card(place)}
  >
    <Diagram roof={@roof}/>
    <b>{shape.label}</b>
    <span class="slopes">
      <span><strong>"{@left_percent}%"</strong>" ↶{@roof.left_angle()}°"</span>
      <span><strong>"{100 - @left_percent}%"</strong>" ↷{90 - @roof.left_angle()}°"</span>
    </span>
  </button>
}

fn sprouts(roof: Roof) -> (Frame, Frame) {
  var trunk = Frame.trunk()
  trunk.raise_roof(F64(roof.left_angle()))
}

view Diagram(roof: Roof) {
  live squares = sprouts(roof)

  <svg viewBox="-106 -228 212 138" aria-hidden="true">
    for i, frame in [@squares.0, @squares.1] key i {
      <rect x="-50" y="-50" width="100" height="100" transform={placement(frame)}/>
    }
    <polygon points="-50 -100 {Spot(@squares.0.right_foot()).pair()} 50 -100"/>
  </svg>
}
