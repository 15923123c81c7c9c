// The Tree of Square Houses: a game of growing a town in the shape of a Pythagoras tree.
import widgets/shortcuts
import widgets/tooltips
import ./keys
import ./panels/advice { Advice }
import ./panels/ending { Ending }
import ./panels/hand { Hand }
import ./panels/help { Help }
import ./panels/masthead { Masthead }
import ./panels/new_town { NewTown }
import ./panels/register { Register }
import ./picture/scene { Scene, visit_house }
import ./picture/viewport { Viewport }
import ./presses
import ./rules/deal { TownNumber, last_town }
import ./rules/poses
import ./rules/tree
import ./session

// The page can't use a layout that hasn't been checked for overlaps. It can still make frames of
// its own, as it does for the cards and for the sketch of a refused roof.
claim never uses poses.lay_out except [poses.Pose.in_wind, tree.bend_in_gales]

// A town is only ever replaced from the dialog that warns of that.
claim never uses session.start except [NewTown]

// No click or tap gets round the rule that a finger has to try a move first.
claim never uses session.build except [presses.try_or_build, presses.build_by_key]

view Page() {
  // While the dialog for a new town is open, this is the number that it suggests.
  var planting: TownNumber? = none
  var shows_help = false
  var listener = shortcuts.Listener()

  fn plant_another() { @planting = Random.below(last_town) + 1 }

  fn press_key(event: KeyEvent) {
    if event.key == "Escape" { session.aim_at(none) }
    if event.key == "Tab" { viewport.follow_focus() }
    command = @listener.press(event, keys.commands) else return

    // There's no Redo, so a key that's held may only go on looking from house to house.
    if event.repeat and command is not :visit(_) { return }
    match command {
      :choose(place) => session.choose_card(place)
      :seed => session.choose_seed()
      :flip => session.flip()
      :undo => session.undo()
      :visit(step) => visit_house(step)
      :help => @shows_help = true
    }
  }

  <main
    class="game light"
    class.night={session.is_over}
    on.keydown={press_key(event)}
    on.pointerdown={presses.press_page(event)}
  >
    <Viewport on.click={presses.click_picture(event)}><Scene/></Viewport>
    <Masthead on.new_town={plant_another()} on.help={@shows_help = true}/>
    <div class="tray">
      if session.is_over {
        <Ending on.again={@planting = session.number} on.new_town={plant_another()}/>
      } else {
        <Hand/>
        <Advice/>
      }
    </div>
    <Register/>
    <tooltips.Tooltips/>
    if @planting is some(number) {
      <NewTown suggested={number} on.close={@planting = none}/>
    }
    if @shows_help { <Help on.close={@shows_help = false}/> }
  </main>
}
