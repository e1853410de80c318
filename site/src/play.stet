// The game that's on the screen, what follows from it, and the moves from one day to another.
import ./advice
import ./game { Game }
import ./outlook
import ./saves
import ./solver { Puzzle }
import ./travel
import ./workbench

pub live current = saves.latest.resume(travel.plan)

// The puzzle only changes overnight, so the search isn't run again for each move.
live puzzle = Puzzle.of(@current)
pub live par = @puzzle.par()

// The same goes for the outlook, which doesn't look at today's signs.
pub live days_won = @current.reports
pub live week_outlook = outlook.after(travel.plan, @days_won)

// What each day of a finished week cost.
pub live costs = if @current.is_over() { outlook.costs(travel.plan, @days_won) } else { [] }
pub live first_costly_day = @costs.find_where(cost => cost > 0)

// How the day would be recorded, or none if it hasn't been won yet.
pub live report = @current.report(@par)

// The game as this tab last left it.
var desk_game = copy @current

// Every move goes through here. Returns false if another tab has got there first.
pub fn save(game: Game) -> ignorable Bool {
  seen = copy @current
  is_saved = saves.record_move(seen, game)
  if is_saved { @desk_game = game }
  is_saved
}

// Clears the desk if another tab has changed this game, or this tab has gone to another village.
// The other tab's moves would be lost if this one could undo past them.
pub fn catch_up() {
  if @current != @desk_game { clear_desk() }
}

fn clear_desk() {
  @desk_game = @current
  workbench.clear()
  advice.forget()
}

pub fn finish_day() {
  var game = copy @current
  if not game.finish_day(@par) { return }
  save(game)
  clear_desk()
}

pub fn start_week_again() {
  save(Game(travel.plan))
  clear_desk()
}

// Returns false if the day hasn't been won, or another tab has got there first.
pub fn go_back(day: Int) -> Bool {
  var game = copy @current
  if not game.go_back(day) { return false }
  has_gone_back = save(game)
  clear_desk()
  has_gone_back
}
