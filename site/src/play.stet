// The game that's on the screen, and the moves that the player can make in it.
import storage
import time
import ./advice
import ./county
import ./daily
import ./game { Game }
import ./outlook
import ./progress { Progress }
import ./solver { Puzzle }
import ./village { Village }
import ./workbench

live slot = storage.slot("snails-in-the-mailbox", Progress {}, on.outside_change: catch_up())
pub live saved = @slot.value

// The date is read once, so the village of the day doesn't change under a player at midnight.
pub var todays_date = time.date(Clock.now() + 1m * Window.utc_offset_minutes())
pub live villages = county.villages + [daily.village_for(@todays_date)]

// Each tab stays in its own village, and opens in the one that was last visited or played. If that
// was an earlier village of the day that's finished or was only looked at, today's takes its place.
pub var plan: Village = @villages.first_where(it => it.id == @saved.last_village)
  else @saved.unfinished_daily(@saved.last_village)
  else @villages[@villages.size - 1]

pub live current = @saved.resume(@plan)

// The puzzle only changes overnight, so the search isn't run again for each move.
live puzzle = Puzzle.of(@current)
pub live par = @puzzle.par()

// The same goes for the outlook, which doesn't look at today's signs.
pub live days_won = @current.reports
pub live week_outlook = outlook.after(@plan, @days_won)

// What each day of a finished week cost.
pub live costs = if @current.is_over() { outlook.costs(@plan, @days_won) } else { [] }
pub live first_costly_day = @costs.find_where(cost => cost > 0)

// How the day would be recorded, or none if it hasn't been won yet.
pub live report = @current.report(@par)

// The game as this tab last left it.
var desk_game = copy @current

// Returns false if another tab has got there first, whose game then takes this one's place.
pub fn save(game: Game) -> ignorable Bool {
  seen = copy @current
  is_saved = @slot.change(it => it.save_move(seen, game))
  if is_saved { @desk_game = game }
  is_saved
}

// Another tab's moves would be lost if this one could undo past them. Those in other villages are
// in no danger.
fn catch_up() {
  if @current != @desk_game { clear_desk() }
}

fn clear_desk() {
  @desk_game = @current
  workbench.clear()
  advice.forget()
}

pub fn finish_day() {
  var game = copy @current
  if not game.finish_day(@par) { return }
  save(game)
  clear_desk()
}

pub fn start_week_again() {
  save(Game(@plan))
  clear_desk()
}

// Returns false if the day hasn't been won, or another tab has got there first.
pub fn go_back(day: Int) -> Bool {
  var game = copy @current
  if not game.go_back(day) { return false }
  has_gone_back = save(game)
  clear_desk()
  has_gone_back
}

pub fn visit(village: Village) {
  @plan = village
  @slot.change(it => it.last_village = copy village.id)
  catch_up()
}
