// The words beside the hand, which say what to do, or what a roof would do.
import ../rules/game { Game }
import ../session
import ../words

pub view Advice() {
  <div class="advice" role="status">
    if session.obstacle is some(obstacle) {
      <h2 class="refused">"No room for that"</h2>
      <p>"{words.refusal(obstacle)} Try another roof, or another house."</p>
    } else if session.preview is some(next) and session.aim is some(site) {
      <Forecast next={next} site={site}/>
    } else if session.town.moves.is_empty() {
      <h2>"Pick a roof, and put it on the house"</h2>
      <p>"Each slope sprouts a smaller house. Steer your branches into the sunlight."</p>
    } else {
      <h2>"Where will the next roof go?"</h2>
      <p>{words.news(session.town)}</p>
    }
  </div>
}

view Forecast(next: Game, site: Int) {
  live larger = next.lodging.rooms.size - 2
  live tiles = [site, @larger, @larger + 1].map(i => next.lodging.rooms[i].allowance.with_commas())

  <h2>"{@tiles[0]} tiles = {@tiles[1]} + {@tiles[2]}"</h2>
  <p>{words.letting(next, @larger)}</p>
  <p>{words.letting(next, @larger + 1)}</p>
  <p class="extras">{words.side_effects(session.town, next)}</p>
  <button class="primary" on.click={session.build(site)}>"Build"</button>
}
