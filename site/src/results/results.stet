// What takes the forecast's place when the day is over.
import icons { Icon }
import widgets/tabs
import ../address
import ../brood
import ../changes
import ../panel/forecast { Legend }
import ../panel/nests { Stars }
import ../panel/sharing { CopyLink }
import ../rules/day { Day, count_moves }
import ../session
import ./chart { Chart }
import ./diary { Diary }
import ./plots { growth_plot, lead_plot }
import ./standings { Stretch, Trend, greatest_stretch }

table Report | label: Str {
  growth     | "Growth"
  lead       | "Ahead or behind"
  diary      | "Turn by turn"
}

pub view Results(day: Day) {
  var report = Report.growth

  <Outcome day={day}/>
  <NextSteps is_won={day.is_won()}/>
  <div>
    <tabs.Tabs
      id="report"
      aria-label="Report"
      items={Report.all}
      selected={@report}
      on.select={@report = value}
    >
      view label(item) { {item.label} }
    </tabs.Tabs>
    <tabs.Panel id="report" class="report">
      match @report {
        :growth => <Chart day={day} plot={growth_plot(day)}/>
        :lead => <Chart day={day} plot={lead_plot(day)}/>
        :diary => {
          <Diary day={day}/>
          <Legend/>
        }
      }
    </tabs.Panel>
  </div>
  <ul class="stories" aria-label="Ground gained and lost on the brood's average">
    for larva in 0..day.now().brood.size {
      <li><b style.color={brood.color(larva)}>{brood.name(larva)}</b>" {story(day, larva)}."</li>
    }
  </ul>
}

// This takes the focus, since the control that ended the day has gone.
view Outcome(day: Day) {
  <div class="outcome" class.won={day.is_won()} tabindex="-1" autofocus>
    <h3>{headline(day)}</h3>
    if day.is_won() {
      <Stars count={session.puzzle.stars(count_moves(day.moves))}/>
    }
  </div>
}

view NextSteps(is_won: Bool) {
  <div class="next-steps">
    <button on.click={changes.request(:undo)}><Icon name={icons.undo_2}/>"Undo"</button>
    <button class.primary={not is_won} on.click={changes.request(:restart)}>
      <Icon name={icons.sunrise}/>"Restart"
    </button>
    <CopyLink/>
    if is_won {
      <a class="button primary" href={address.of_nest(session.id.following())}>
        "Next nest"<Icon name={icons.arrow_right}/>
      </a>
    }
  </div>
}

fn headline(day: Day) -> Text {
  first = day.first_hatch_turn() else return "Night fell, and nobody had hatched."
  count = day.now().brood.size
  if day.is_won() { return "All {count} hatched together on turn {first}!" }
  early = day.nests[first].brood.count(larva => larva.has_hatched())
  "{early} of {count} hatched on turn {first}, without the rest."
}

// Tells of the stretch on which a larva gained the most, and the one on which it lost the most, in
// the order that they happened.
fn story(day: Day, larva: Size) -> Text {
  parts = [Trend.gaining, :losing]
    .filter_map(trend => greatest_stretch(day, larva, trend))
    .sorted_by(stretch => stretch.first_turn)
    .map(it => "{if it.trend == :gaining { "gained" } else { "lost" }} ground {place(it)}")
  if parts.is_empty() { "kept pace with the brood" } else { parts.join(", and ") }
}

fn place(stretch: Stretch) -> Text {
  (first, last) = (stretch.first_turn, stretch.last_turn)
  turns = if first == last { "turn {first}" } else { "turns {first}–{last}" }
  "in the {session.puzzle.mound.chambers[stretch.chamber].name} on {turns}"
}
