// The dialog that explains the game.
import widgets/dialog
import widgets/shortcuts
import ../keys
import ../rules/game { free_seeds, roofs_for_seed, roofs_per_pool, starting_roofs }
import ../rules/plots { sapling_allowance }
import ../rules/score { points_per_bridge, points_per_crossing }

pub view Help(on.close) {
  <dialog.Dialog aria-label="The rules" on.close={on.close()}>
    <h2 tabindex="-1" autofocus>"How to play"</h2>
    <p>
      "You start with {starting_roofs} roofs. Pick one, point at a house to try it on, and click to build. "
      "With a finger, tap once to try and again to build. With a keyboard, use Tab and Enter."
    </p>
    <dl class="rules">
      <dt>"Roofs"</dt>
      <dd>
        "The two houses on a roof share the floor tiles of the one below, exactly. "
        "No house may overlap another, even in the wind."
      </dd>
      <dt>"Rooms"</dt>
      <dd>
        "Each goes to the largest waiting creature that fits and can stand its tilt, and the larger room is let first. "
        "Size and tilt are judged in still air. "
        "Empty rooms are offered to newcomers. If nobody in the line moves in, the first of them gives up."
      </dd>
      <dt>"Hammock"</dt>
      <dd>
        "Each town has one hammock, which you give with the button by a name in the line. "
        "Whoever has it can stand any tilt, and takes an empty room at once if one is large enough. "
        "It costs nothing to give, but if they give up waiting, it goes with them."
      </dd>
      <dt>"Sunlight"</dt>
      <dd>
        "A resident counts twice if the middle of their house is in a pool of light. "
        "Each pool that you reach earns {roofs_per_pool} more roofs."
      </dd>
      <dt>"Bridges"</dt>
      <dd>
        "Curl two branches close together, wall to wall, and they sprout a footbridge for {points_per_bridge} points. "
        "One between two trees is worth {points_per_crossing}."
      </dd>
      <dt>"Saplings"</dt>
      <dd>
        "You earn a seed with your {roofs_for_seed}th roof, and another by reaching all four pools. A free town starts with {free_seeds}. "
        "Choose one beside the hand, or with S, and plant it on a plot that’s clear. "
        "It spends one of your roofs left, but no card, and starts a new tree with a level room of {sapling_allowance.with_commas()} tiles. "
        "Unused seeds are worth nothing."
      </dd>
    </dl>
    <details>
      <summary>"Keyboard shortcuts"</summary>
      <shortcuts.Sheet commands={keys.commands}/>
    </details>
    <footer><button class="primary" on.click={on.close()}>"Back to the town"</button></footer>
  </dialog.Dialog>
}
