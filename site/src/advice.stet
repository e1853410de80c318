// The hint that the postmistress has given. hints.stet works out which one that is.
import ./game { Game }
import ./hints { Hint }
import ./play
import ./workbench

// This is only worked out when it's asked for, and then once, since the search can be slow.
live next_hint = hints.next(play.current, play.par)

// A hint, and the game that it was given for. She may say the same thing twice, so each has a
// number, by which the page can tell that she has spoken.
data Advice { hint: Hint, game: Game, number: Int }

var latest: Advice? = none

// A hint is only good for the game that it was asked about.
pub live hint: Hint? = if @latest is some(given) and given.game == play.current {
  given.hint
} else {
  none
}

task bring_into_sight {
  run while @hint is not none
  restart on @latest?.number

  Window.scroll_into_view("speech")
}

// Hearing that there's nothing left to do doesn't cost the gold stamp.
pub fn is_free() -> Bool { play.current.had_hint() or @next_hint == :send }

pub fn give() {
  var game = copy play.current
  (given, number) = (copy @next_hint, (@latest?.number else 0) + 1)
  if given is :hang(house, _) | :take_down(house) {
    workbench.pick(house)
    game.note_hint()
    play.save(game)
  }

  @latest = Advice { hint: given, game, number }
}

pub fn forget() { @latest = none }
