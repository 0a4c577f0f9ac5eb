// The plan's moves that are still to come, with the buttons that edit them.
import ../rules/plan { Edit }
import ../session
import ../words

pub view MovesToCome() {
  moves = session.plan.moves

  <section id="to-come" class="to-come" aria-label="Moves to come" tabindex="-1">
    if session.has_moves_to_come {
      <ol>
        // A move keeps its row when its turn changes, though the plan may have it twice.
        for turn, move in moves key (move, moves[turn..].count(it => it == move)) {
          if turn >= session.day.turn() and move != :wait { <Row turn={turn}/> }
        }
      </ol>
    } else {
      <p>"No moves to come. Make some and go back to an earlier turn, to adjust them here."</p>
    }
  </section>
}

// The focus stays with an edited move, on its row if the button can't be pressed again.
pub fn follow_edit(turn: Size, change: Edit) {
  to = change.destination(turn) else return Window.focus("to-come")
  Window.focus(
    if session.can_edit(to, change) { "edit-{change.name}-{to}" } else { "planned-{to}" }
  )
}

view Row(turn: Size) {
  fn press(change: Edit) {
    session.edit_plan(turn, change)
    if not session.is_asking { follow_edit(turn, change) }
  }

  move = session.plan.moves[turn]

  <li id="planned-{turn}" class.replaced={session.prospect.moves[turn] != move} tabindex="-1">
    <span id="wording-{turn}" class="wording">
      <b>"Turn {turn + 1} "</b>
      <span>{words.full_move_name(session.puzzle.mound, move)}</span>
    </span>
    for change in Edit.all {
      <button
        id="edit-{change.name}-{turn}"
        aria-describedby="wording-{turn}"
        disabled={not session.can_edit(turn, change)}
        on.click={press(change)}
      >
        {change.label}
      </button>
    }
    if session.blocked(turn) is some(refusal) {
      <small class="blocked">"Blocked: "<span>{words.explain(refusal)}</span></small>
    }
  </li>
}
