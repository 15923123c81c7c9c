// The Tree of Square Houses: a game of growing a town in the shape of a Pythagoras tree.
import extra/zoomable { Zoomable }
import ./panels/advice { Advice }
import ./panels/hand { Hand }
import ./panels/masthead { Masthead }
import ./picture/scene { Scene }

view Page() {
  <main class="game light">
    <div class="stage">
      <Zoomable label="Town view" fills wheel_zooms most={6.0}><Scene/></Zoomable>
    </div>
    <Masthead/>
    <div class="tray"><Hand/><Advice/></div>
  </main>
}
