// The page's address names a nest, and in a link it has a plan too: `?nest=10&plan=c0.2-…-end`.
// Addresses that have been shared have to go on working, so this spelling can't change.
import browser
import router
import ./plan_code
import ./puzzles/catalog { PuzzleId }
import ./rules/plan { Plan }

// A nest's plain address, which opens the player's own game there.
pub fn of_nest(id: PuzzleId) -> Href { "?nest={id.slug()}" }

// The whole link to send to a friend, with nothing else that the present address may have.
pub fn link_to(id: PuzzleId, plan: Plan) -> Text {
  "{window.origin}{router.url.cut('?').0}{of_nest(id)}&plan={plan_code.encode(plan)}"
}

// The nest that the present address names, if any.
pub fn nest() -> PuzzleId? { catalog.parse(try router.query("nest")) }

// The plan in the present address, as it's spelled there. It may not be readable.
pub fn spelled_plan() -> Text? { router.query("plan") }

// The address that the open game belongs to.
var followed_url = ""

pub fn is_followed() -> Bool { router.url == @followed_url }

pub fn mark_followed() { @followed_url = router.url }

// Shows the open game's plain address in the present one's place, without opening it afresh.
pub fn make_plain(id: PuzzleId) {
  router.replace(of_nest(id))
  mark_followed()
}
