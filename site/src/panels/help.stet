// The dialog that explains the game.
import widgets/dialog
import widgets/shortcuts
import ../keys
import ../rules/game { roofs_per_pool, starting_roofs }
import ../rules/score { points_per_bridge }

pub view Help(on.close) {
  <dialog.Dialog aria-label="The rules" on.close={on.close()}>
    <h2 tabindex="-1" autofocus>"How to play"</h2>
    <p>
      "You start with {starting_roofs} roofs. Pick one, point at a house to try it on, and click to build. "
      "With a finger, tap once to try and again to build. With a keyboard, use Tab and Enter."
    </p>
    <dl class="rules">
      <dt>"Roofs"</dt>
      <dd>
        "The two houses on a roof share the floor tiles of the one below, exactly. "
        "No house may overlap another, even in the wind."
      </dd>
      <dt>"Rooms"</dt>
      <dd>
        "Each goes to the largest waiting creature that fits and can stand its tilt, and the larger room is let first. "
        "Size and tilt are judged in still air. "
        "Empty rooms are offered to newcomers. If nobody in the line moves in, the first of them gives up."
      </dd>
      <dt>"Sunlight"</dt>
      <dd>
        "A resident counts twice if the middle of their house is in a pool of light. "
        "Each pool that you reach earns {roofs_per_pool} more roofs."
      </dd>
      <dt>"Bridges"</dt>
      <dd>
        "Curl two branches close together, wall to wall, and they sprout a footbridge for {points_per_bridge} points."
      </dd>
    </dl>
    <details>
      <summary>"Keyboard shortcuts"</summary>
      <shortcuts.Sheet commands={keys.commands}/>
    </details>
    <footer><button class="primary" on.click={on.close()}>"Back to the town"</button></footer>
  </dialog.Dialog>
}
