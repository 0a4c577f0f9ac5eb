import ./panel/controls { Controls }
import ./scene/scene { Scene }
import ./session

view Page() {
  <main class="game dark">
    <header class="masthead"><h1>"All Hatch Together"</h1></header>
    <div class="stage">
      <Scene/>
    </div>
    <div class="panel">
      <Controls/>
    </div>
  </main>
}
