// The dialog for starting another town.
import widgets/dialog
import ../rules/deal { TownNumber, most_roofs }
import ../session

pub view NewTown(suggested: TownNumber, on.close) {
  var number: TownNumber? = suggested
  var mode = session.town.mode

  fn start() {
    if session.start(@number else return, @mode) { on.close() }
  }

  <dialog.Dialog aria-label="Plant a new town" on.close={on.close()}>
    <form on.submit={start()}>
      <h2>"Plant a new town"</h2>
      <fieldset>
        <legend>"How to build"</legend>
        <label>
          <input type="radio" name="mode" checked={@mode == :dealt} on.change={@mode = :dealt}/>
          "With three dealt roofs, for a score"
        </label>
        <label>
          <input type="radio" name="mode" checked={@mode == :free} on.change={@mode = :free}/>
          "Freely, with {most_roofs} roofs of any shape"
        </label>
      </fieldset>
      <label>
        "Town number"
        <input inputmode="numeric" required value={edit @number}/>
        <small>
          "A friend who plants the same number gets the same roofs, creatures and sunlight."
        </small>
      </label>
      <div class="row">
        <button type="button" class="small" on.click={@number = session.todays_town()}>
          "Today’s town"
        </button>
        <button type="button" class="small" on.click={@number = session.number}>
          "This one again"
        </button>
      </div>
      if not session.town.moves.is_empty() { <p>"It will replace the town that you have now."</p> }
      <footer>
        <button type="button" on.click={on.close()}>"Cancel"</button>
        <button class="primary">"Plant it"</button>
      </footer>
    </form>
  </dialog.Dialog>
}
