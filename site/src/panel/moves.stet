// The plan's moves that are still to come, with the buttons that edit them.
import ../changes
import ../rules/plan { Edit }
import ../session
import ../words

pub view MovesToCome() {
  to_come = session.plan.listed_after(session.day.turn())

  <section id="to-come" class="to-come" aria-label="Moves to come" tabindex="-1">
    if session.has_moves_to_come {
      <ol>
        // A move keeps its row when its turn changes, though the plan may have it twice.
        for row, (turn, move) in to_come key (move, to_come[row..].count(it => it.1 == move)) {
          <Row turn={turn}/>
        }
      </ol>
    } else {
      <p>"No moves to come. Make some and go back to an earlier turn, to adjust them here."</p>
    }
  </section>
}

// The focus stays with an edited move, on its row if the button can't be pressed again.
pub fn follow_edit(turn: Size, kind: Edit) {
  to = kind.destination(turn) else return Window.focus("to-come")
  Window.focus(if session.can_edit(to, kind) { "edit-{kind.name}-{to}" } else { "row-{to}" })
}

view Row(turn: Size) {
  fn press(kind: Edit) {
    changes.request(:edit_plan(turn, kind))
    if not changes.is_asking { follow_edit(turn, kind) }
  }

  move = session.plan.move_on(turn)

  <li id="row-{turn}" class.replaced={session.forecast_plan.move_on(turn) != move} tabindex="-1">
    <span id="wording-{turn}" class="wording">
      <b>"Turn {turn} "</b>
      <span>{words.full_move_name(session.puzzle.mound, move)}</span>
    </span>
    for kind in Edit.all {
      <button
        id="edit-{kind.name}-{turn}"
        aria-describedby="wording-{turn}"
        disabled={not session.can_edit(turn, kind)}
        on.click={press(kind)}
      >
        {kind.label}
      </button>
    }
    if session.blocked(turn) is some(refusal) {
      <small class="blocked">"Blocked: "<span>{words.explain(refusal)}</span></small>
    }
  </li>
}
