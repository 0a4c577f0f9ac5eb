// Opens the game that the address asks for, so that links, reloading and Back all work.
import browser
import router
import ./address
import ./changes
import ./game { Game }
import ./progress
import ./puzzles/catalog
import ./remark
import ./session

task follow_address {
  restart on router.url

  if not address.is_followed() { open_address() }
}

// A browser may keep a page that has been left, and bring it back as it was for Back or Forward.
// Its game may be out of date by then.
task follow_history {
  window.on_pagehide(_ => session.pause())
  window.on_pageshow(event => if event.persisted { open_address() })
}

fn open_address() {
  progress.catch_up()
  address.mark_followed()
  (named, spelled_plan) = (address.nest(), address.spelled_plan())
  own = progress.saved_game(named else progress.last_played() else catalog.first)
  if named is none { address.make_plain(own.id) }

  code = spelled_plan else return changes.open(own, :own)
  if named is not none and own.with_linked_plan(code) is some(linked) {
    open_link(linked, own)
  } else {
    changes.open(own, :bad_link)
    announce("That link's plan couldn't be read.")
  }
}

fn open_link(linked: Game, own: Game) {
  // Looking at a link mustn't cost the player a game of their own.
  if own.day.turn() == 0 and not own.plan.has_moves_after(0) { progress.keep_place(linked) }
  changes.open(linked, :link)
  announce("This plan came from a link.")
}

fn announce(news: Str) { remark.announce(news, has_prompt: not session.now.is_over()) }
