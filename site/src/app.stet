import icons { Icon }
import widgets/shortcuts
import widgets/toasts
import widgets/tooltips
import ./changes
import ./commands
import ./navigation
import ./panel/controls { Controls }
import ./panel/forecast { Forecast, Legend }
import ./panel/help { Help }
import ./panel/moves { MovesToCome }
import ./panel/nests { Heading, NestLinks }
import ./panel/question { Question }
import ./panel/sharing { BrowserCopier, Copier, RefusedLink }
import ./progress
import ./results/results { Results }
import ./scene/scene { Scene }
import ./session
import ./sound

with Copier = BrowserCopier {}

// Nothing else writes to what the browser keeps. What these three write is only tested.
claim never uses Storage.set except [progress.keep_place, progress.record_win, sound.toggle]

// No control can change or save a game without going through the check that asks about a link's.
claim never uses session.make except [changes.request, changes.replace_own_game]
claim never uses progress.keep_place except [session.make, session.run_day, navigation.open_link]

view Page() {
  var keys = shortcuts.Listener()

  <main
    class="game dark"
    on.keydown={if @keys.press(event, commands.all) is some(shortcut) { commands.run(shortcut) }}
  >
    <Masthead/>
    <div class="stage">
      <Scene/>
    </div>
    <div class="panel">
      <NestLinks/>
      <Heading/>
      if session.now.is_over() {
        <Results day={session.day}/>
      } else {
        <Forecast/>
        <Legend/>
        <MovesToCome/>
        <Controls/>
      }
    </div>
    <RefusedLink/>
    <Question/>
    <toasts.ToastList/>
    <tooltips.Tooltips/>
  </main>
}

view Masthead() {
  var shows_help = false

  <header class="masthead">
    <div class="title">
      <h1>"All Hatch Together"</h1>
      <p>"Make every larva hatch on the same turn."</p>
    </div>
    <button
      class="ghost icon"
      aria-label={if sound.is_on { "Mute" } else { "Unmute" }}
      on.click={sound.toggle()}
    >
      <Icon name={if sound.is_on { icons.volume_2 } else { icons.volume_x }}/>
    </button>
    <button
      class="ghost icon"
      aria-label="Help"
      data-tip="How to play"
      on.click={@shows_help = true}
    >
      <Icon name={icons.circle_question_mark}/>
    </button>
  </header>
  if @shows_help { <Help on.close={@shows_help = false}/> }
}
