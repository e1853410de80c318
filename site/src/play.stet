// The game that's on the screen, and the moves that the player can make in it.
import storage
import time
import extra/undo
import ./county
import ./daily
import ./game { Game }
import ./hints { Hint }
import ./names { Name }
import ./outlook
import ./progress { Progress }
import ./solver { Puzzle }
import ./village { Village }

live slot = storage.slot("snails-in-the-mailbox", Progress {}, on.outside_change: catch_up())
pub live saved = @slot.value

// The date is read once, so the village of the day doesn't change under a player at midnight.
pub var todays_date = time.date(Clock.now() + 1m * Window.utc_offset_minutes())
pub live villages = county.villages + [daily.village_for(@todays_date)]

// Each tab stays in its own village, and opens in the one that was last visited or played. If that
// was an earlier village of the day that's finished or was only looked at, today's takes its place.
pub var plan: Village = @villages.first_where(it => it.id == @saved.last_village)
  else @saved.unfinished_daily(@saved.last_village)
  else @villages[@villages.size - 1]

pub live current = @saved.resume(@plan)

// The puzzle only changes overnight, so the search isn't run again for each move.
live puzzle = Puzzle.of(@current)
pub live par = @puzzle.par()

// The same goes for the outlook, which doesn't look at today's signs.
pub live days_won = @current.reports
pub live week_outlook = outlook.after(@plan, @days_won)

// What each day of a finished week cost.
pub live costs = if @current.is_over() { outlook.costs(@plan, @days_won) } else { [] }
pub live first_costly_day = @costs.find_where(cost => cost > 0)

// How the day would be recorded, or none if it hasn't been won yet.
pub live report = @current.report(@par)

// Until the player picks a house, the sign shop works on the first that has no sign.
var picked: Int? = none

pub live house = if @picked is some(number) and number < @current.signs.size {
  number
} else {
  @current.signs.find(none) else 0
}

// A name that the player is looking at, but hasn't hung.
var trial: Name? = none

pub live shown_signs = if @trial is none {
  @current.signs
} else {
  @current.signs_with(@house, @trial)
}

var history = undo.History<List<Name?>>.new()
pub live can_undo = @history.can_undo()

// This is only worked out when it's asked for, and then once, since the search can be slow.
live next_hint = hints.next(@current, @par)

// A hint is only good for the game that it was asked about.
var hinted: (Game, Hint)? = none

pub live hint: Hint? = if @hinted is some((game, given)) and game == @current {
  given
} else {
  none
}

// She may give the same hint twice, so the page can't tell from the hint that she has spoken.
pub var hints_given = 0

// The game as this tab last left it.
var desk_game = copy @current

// Returns false if another tab has got there first, whose game then takes this one's place.
fn save(game: Game) -> ignorable Bool {
  seen = copy @current
  is_saved = @slot.change(it => it.save_move(seen, game))
  if is_saved { @desk_game = game }
  is_saved
}

// Another tab's moves would be lost if this one could undo past them. Those in other villages are
// in no danger.
fn catch_up() {
  if @current != @desk_game { clear_desk() }
}

fn clear_desk() {
  @desk_game = @current
  @picked = none
  @trial = none
  @hinted = none
  @history.clear()
}

pub fn pick(number: Int) {
  if number != @house { @trial = none }
  @picked = number
}

pub fn try_out(name: Name?) { @trial = name }

// Hangs a sign on the house that's picked, or takes its sign down.
pub fn set_sign(sign: Name?) {
  pick(@house)
  change_signs(@current.signs_with(@house, sign))
}

pub fn reset_day() { change_signs(copy @current.morning) }

fn change_signs(signs: [Name?]) {
  var game = copy @current
  former = copy game.signs
  if signs != former and game.hang(signs) and save(game) { @history.record(former) }
}

pub fn undo_change() {
  var game = copy @current, signs = copy @current.signs
  if @history.undo(edit signs) and game.hang(signs) { save(game) }
}

// Hearing that there's nothing left to do doesn't cost the gold stamp.
pub fn is_hint_free() -> Bool { @current.had_hint() or @next_hint == :send }

pub fn take_hint() {
  var game = copy @current
  given = copy @next_hint
  if given is :hang(number, _) | :take_down(number) {
    pick(number)
    game.note_hint()
    save(game)
  }

  @hinted = (game, given)
  @hints_given += 1
}

pub fn finish_day() {
  var game = copy @current
  if not game.finish_day(@par) { return }
  save(game)
  clear_desk()
}

pub fn start_week_again() {
  save(Game(@plan))
  clear_desk()
}

// Returns false if the day hasn't been won, or another tab has got there first.
pub fn go_back(day: Int) -> Bool {
  var game = copy @current
  if not game.go_back(day) { return false }
  has_gone_back = save(game)
  clear_desk()
  has_gone_back
}

pub fn visit(village: Village) {
  @plan = village
  @slot.change(it => it.last_village = copy village.id)
  catch_up()
}
