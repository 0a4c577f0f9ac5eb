// The figures behind the chart, with a way back to any turn.
import fields
import icons { Icon }
import extra/data_table { Column }
import ../brood
import ../changes
import ../rules/day { Day }
import ../session
import ../words

data Entry { turn: Size, move: Text }
Entry is fields.Fields

pub view Diary(day: Day) {
  live entries = List.filled_by(day.turn(), index => Entry {
    turn: index + 1,
    move: words.move_name(session.puzzle.mound, day.moves[index]),
  })

  live table = data_table.table(@entries, entry => "{entry.turn}", columns(day.now().brood.size))

  <data_table.Table table={@table} label="Turn by turn" cards={false} class="diary">
    view cell(entry, field) {
      if field.to_int() is some(larva) {
        <Gain day={day} larva={larva} turn={entry.turn}/>
      } else if field == "turn" {
        <Replay turn={entry.turn}/>
      } else {
        {entry.move}
      }
    }
  </data_table.Table>
}

// A larva's column is named for its position in the brood.
fn columns(brood_size: Size) -> List<Column> {
  var all: List<Column> = [
    data_table.column("turn", "Turn", sortable: false),
    data_table.column("move", "Move", sortable: false, cell_class: "wrap"),
  ]
  for larva in 0..brood_size {
    all.push(data_table.column("{larva}", brood.name(larva), numeric: true, has_data: false))
  }

  all
}

view Replay(turn: Size) {
  label = "Play turn {turn} again"

  <button
    class="ghost small"
    aria-label={label}
    data-tip={label}
    on.click={changes.request(:go_to(turn))}
  >
    <Icon name={icons.undo_2}/>{turn}
  </button>
}

view Gain(day: Day, larva: Size, turn: Size) {
  if day.nests[turn - 1].brood[larva].has_hatched() { return }
  <b
    class="climate-{day.nests[turn].climate_of(larva).name}"
    class.hatching={turn == day.hatch_turn(larva)}
  >
    "+{day.gain(larva, turn)}"
  </b>
}
