// The heading of the nest that's being played, and the links to the others.
import icons { Icon }
import router
import ../address
import ../progress
import ../puzzles/campaign { levels }
import ../puzzles/catalog { PuzzleId }
import ../rules/day { count_moves }
import ../session

pub view Heading() {
  <header>
    <h2 id="nest-title" tabindex="-1">{session.puzzle.title}</h2>
    <span class="score">
      "{count_moves(session.day.moves).with_noun("move", "moves")} · par {session.puzzle.par()}"
    </span>
  </header>
  if not session.now.is_over() { <p class="lesson">{session.puzzle.lesson}</p> }
}

pub view NestLinks() {
  <nav aria-label="Nests">
    for index, level in levels key index {
      number = index + 1
      id = PuzzleId.level(number)
      <a
        href={address.of_nest(id)}
        aria-label="Nest {number}"
        aria-current={if session.id == id { "page" }}
        data-tip={level.title}
      >
        {number}
        <Stars count={progress.best(id).map(moves => level.stars(moves)) else 0}/>
      </a>
    }
    <button
      class="plain"
      class.current={session.id is :wild(_)}
      aria-label="Dig a wild nest"
      data-tip="Dig a wild nest"
      on.click={router.push(address.of_nest(:wild(u32(1 + Random.below(99_999)))))}
    >
      <Icon name={icons.dices}/>
    </button>
  </nav>
}

pub view Stars(count: Int) {
  <span class="stars" role="img" aria-label="{count} of 3 stars">
    for star in 1..=3 {
      <span class.earned={star <= count}><Icon name={icons.star}/></span>
    }
  </span>
}
