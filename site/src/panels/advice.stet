// The words beside the hand, which say what to do, or what a move would do.
import ../presses
import ../rules/game { Game }
import ../session { Target }
import ../words

pub view Advice() {
  <div class="advice" role="status">
    // Another move's words start at their top, however far the last ones were scrolled.
    <div class="words" key={(session.aim, session.roof, session.town.moves.size)}>
      if session.obstacle is some(obstacle) {
        <h2 class="refused">"No room for that"</h2>
        if session.holds_seed {
          <p>"{words.planting_refusal(obstacle)} Try another plot, or choose a roof."</p>
        } else {
          <p>"{words.refusal(obstacle)} Try another roof, or another house."</p>
        }
      } else if session.preview is some(next) and session.aim is some(target) {
        <Forecast next={next} target={target}/>
      } else if session.holds_seed {
        <h2>"Where will the sapling go?"</h2>
        <p>
          "Pick a plot on the ground. It spends the seed and one of your roofs left, but no card."
        </p>
      } else if session.town.seeds() > 0 and session.town.next_shoot(session.roof) is none {
        <h2>"None of your roofs fits anywhere"</h2>
        <p>"Choose a seed, and plant a sapling."</p>
      } else if session.town.is_bare() {
        <h2>"Pick a roof, and put it on the house"</h2>
        <p>"Each slope sprouts a smaller house. Steer your branches into the sunlight."</p>
      } else {
        <h2>"Where will the next roof go?"</h2>
        <p>{words.news(session.town)}</p>
      }
    </div>
    if session.preview is not none and session.aim is some(target) {
      <button class="primary" on.click={presses.try_or_build(target, event)}>
        if target is :plot(_) { "Plant" } else { "Build" }
      </button>
    }
  </div>
}

view Forecast(next: Game, target: Target) {
  live tiles = next.newest_houses().map(house => tiles_of(next, house)).join(" + ")

  <h2>
    match target {
      :house(site) => "{tiles_of(next, site)} tiles = {@tiles}"
      :plot(plot) => "A sapling, {plot.label}"
    }
  </h2>

  // A small screen may show only the start of a forecast.
  if next.gave_up is some(leaver) { <p class="leaver">"{leaver.name} gives up waiting."</p> }
  for house in next.newest_houses() { <p>{words.letting(next, house)}</p> }
  <p class="extras">{words.side_effects(session.town, next)}</p>
}

fn tiles_of(town: Game, house: Int) -> Text { town.lodging.rooms[house].allowance.with_commas() }
