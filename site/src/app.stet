import ./scene/scene { Scene }
import ./session

view Page() {
  <main class="game dark">
    <header class="masthead"><h1>"All Hatch Together"</h1></header>
    <div class="stage">
      <Scene mound={session.puzzle.mound} now={session.now} next={session.next}/>
    </div>
    <div class="panel">
      <button class="primary" on.click={session.play_turn()}>"Wait a turn"</button>
    </div>
  </main>
}
