import ./panel/controls { Controls }
import ./panel/forecast { Forecast, Legend }
import ./scene/scene { Scene }
import ./session

view Page() {
  <main class="game dark">
    <header class="masthead"><h1>"All Hatch Together"</h1></header>
    <div class="stage">
      <Scene/>
    </div>
    <div class="panel">
      <hgroup>
        <h2>{session.puzzle.title}</h2>
        <p>{session.puzzle.lesson}</p>
      </hgroup>
      <Forecast/>
      <Legend/>
      <Controls/>
    </div>
  </main>
}
