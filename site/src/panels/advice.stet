// The words beside the hand, which say what to do, or what a roof would do.
import ../session
import ../words

pub view Advice() {
  <div class="advice" role="status">
    if session.obstacle is some(obstacle) {
      <h2 class="refused">"No room for that"</h2>
      <p>{words.refusal(obstacle)}</p>
    } else {
      <h2>"Pick a roof, and put it on a house"</h2>
      <p>"Each slope sprouts a smaller house. Steer your branches into the sunlight."</p>
    }
  </div>
}
