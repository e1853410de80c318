// The house that the player is working on, and the changes to today's signs, with their Undo.
import extra/undo
import ./names { Name }
import ./play

// Until the player picks a house, the sign shop works on the first that has no sign.
var picked: Int? = none

pub live house = if @picked is some(number) and number < play.current.signs.size {
  number
} else {
  play.current.signs.find(none) else 0
}

// The name that's highlighted in the picker, which is shown on that house but hasn't been hung.
var highlighted: Name? = none

pub live shown_signs = if @highlighted is none {
  play.current.signs
} else {
  play.current.signs_with(@house, @highlighted)
}

var history = undo.History<List<Name?>>.new()
pub live can_undo = @history.can_undo()

pub fn clear() {
  @picked = none
  @highlighted = none
  @history.clear()
}

pub fn pick(number: Int) {
  if number != @house { @highlighted = none }
  @picked = number
}

pub fn highlight(name: Name?) { @highlighted = name }

// Hangs a sign on the house that's picked, or takes its sign down.
pub fn set_sign(sign: Name?) {
  pick(@house)
  change_signs(play.current.signs_with(@house, sign))
}

pub fn reset_day() { change_signs(copy play.current.morning) }

fn change_signs(signs: [Name?]) {
  var game = copy play.current
  former = copy game.signs
  if signs != former and game.hang(signs) and play.save(game) { @history.record(former) }
}

pub fn undo_change() {
  var game = copy play.current, signs = copy play.current.signs
  if @history.undo(edit signs) and game.hang(signs) { play.save(game) }
}
