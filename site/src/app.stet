// The Tree of Square Houses: a game of growing a town in the shape of a Pythagoras tree.
import ./panels/advice { Advice }
import ./panels/hand { Hand }
import ./picture/scene { Scene }

view Page() {
  <main class="game light">
    <div class="stage"><Scene/></div>
    <header class="masthead"><h1>"The Tree of Square Houses"</h1></header>
    <div class="tray"><Hand/><Advice/></div>
  </main>
}
