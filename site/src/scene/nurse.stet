// The nurse who hurries through the picture after a move. She's only for show: the move has been
// made already, and the next one needn't wait for her.
import ../point { Point }
import ../puzzles/mounds { Mound }
import ../rules/nest { Move, Nest }
import ../rules/routes { route }
import ./layout { center_of }

// This is `:wait` while she has nothing to carry.
pub var errand = Move.wait
pub var position = Point(0, 0)
pub var faces_left = false

pub fn send(mound: Mound, before: Nest, move: Move) {
  if move == :wait or Window.matches_media("(prefers-reduced-motion: reduce)") { return }
  @errand = move
  walk(waypoints(mound, before, move))
}

pub fn dismiss() {
  walk.stop()
  @errand = :wait
}

fn waypoints(mound: Mound, before: Nest, move: Move) -> List<Point> {
  match move {
    :wait => []
    :shift(from, to) => [center_of(mound, :tunnel(from)), center_of(mound, :tunnel(to))]
    :carry(larva, to) => {
      chambers =
        route(before.tunnels, before.brood[larva].chamber, to) else panic("a carry has a route")
      chambers.map(chamber => mound.chambers[chamber].center)
    }
  }
}

action walk(points: List<Point>) {
  restart if running

  leg_ms = 220.0 + 380.0 / F64(points.size - 1)
  for leg in 1..points.size { await cross(points[leg - 1], points[leg], leg_ms) }
  @errand = :wait
}

fn cross(start: Point, end: Point, duration_ms: F64) {
  @position = start
  @faces_left = end.x < start.x
  began = await Window.next_frame()
  loop {
    fraction = (await Window.next_frame() - began) / duration_ms
    if fraction >= 1.0 { return }
    @position = start.toward(end, fraction)
  }
}
