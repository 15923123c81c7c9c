// The Tree of Square Houses: a game of growing a town in the shape of a Pythagoras tree.
import extra/zoomable { Zoomable }
import widgets/tooltips
import ./panels/advice { Advice }
import ./panels/ending { Ending }
import ./panels/hand { Hand }
import ./panels/masthead { Masthead }
import ./panels/new_town { NewTown }
import ./panels/register { Register }
import ./picture/scene { Scene }
import ./session

view Page() {
  var is_planting = false

  <main class="game light" class.night={session.is_over} on.keydown.escape={session.aim_at(none)}>
    <div class="stage">
      <Zoomable label="Town view" fills wheel_zooms most={6.0}><Scene/></Zoomable>
    </div>
    <Masthead on.new_town={@is_planting = true}/>
    <div class="tray">
      if session.is_over {
        <Ending on.new_town={@is_planting = true}/>
      } else {
        <Hand/>
        <Advice/>
      }
    </div>
    <Register/>
    <tooltips.Tooltips/>
    if @is_planting { <NewTown on.close={@is_planting = false}/> }
  </main>
}
