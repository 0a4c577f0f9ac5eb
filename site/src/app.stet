import widgets/tooltips
import ./panel/controls { Controls }
import ./panel/forecast { Forecast, Legend }
import ./panel/nests { Heading, NestLinks }
import ./results/results { Results }
import ./scene/scene { Scene }
import ./session

view Page() {
  <main class="game dark">
    <header class="masthead"><h1>"All Hatch Together"</h1></header>
    <div class="stage">
      <Scene/>
    </div>
    <div class="panel">
      <NestLinks/>
      <Heading/>
      if session.now.is_over() {
        <Results day={session.day}/>
      } else {
        <Forecast/>
        <Legend/>
        <Controls/>
      }
    </div>
    <tooltips.Tooltips/>
  </main>
}
