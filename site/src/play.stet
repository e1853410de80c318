// The game that's on the screen, and the moves that the player can make in it.
import extra/undo
import ./county
import ./game { Game }
import ./names { Name }
import ./solver { Puzzle }

pub var current = Game(county.villages[0])

// The puzzle only changes overnight, so the search isn't run again for each move.
live puzzle = Puzzle.of(@current)
pub live par = @puzzle.par()

// How the day would be recorded, or none if it hasn't been won yet.
pub live report = @current.report(@par)

// Until the player picks a house, the sign shop works on the first that has no sign.
var picked: Int? = none
pub live house = @picked else (@current.signs.find(none) else 0)

// A name that the player is looking at, but hasn't hung.
pub var trial: Name? = none

pub live shown_signs = if @trial is none {
  @current.signs
} else {
  @current.signs_with(@house, @trial)
}

var history = undo.History<List<Name?>>.new()
pub live can_undo = @history.can_undo()

pub fn pick(number: Int) {
  @picked = number
  @trial = none
}

pub fn try_out(name: Name?) { @trial = name }

// Hangs a sign on the house that's picked, or takes its sign down.
pub fn set_sign(sign: Name?) {
  pick(@house)
  change_signs(@current.signs_with(@house, sign))
}

pub fn start_day_again() { change_signs(copy @current.morning) }

fn change_signs(signs: [Name?]) {
  before = copy @current.signs
  if signs != before and @current.hang(signs) { @history.record(before) }
}

pub fn undo_change() {
  var signs = copy @current.signs
  if @history.undo(edit signs) { _ = @current.hang(signs) }
}

pub fn finish_day() {
  if @current.finish_day(@par) { clear_desk() }
}

fn clear_desk() {
  @picked = none
  @trial = none
  @history.clear()
}
