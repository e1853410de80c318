// Works out the player's next move toward a win at par that's as good as any for the week.
import ./game { Game }
import ./letter_box { LetterBox }
import ./names { Letter, Name }
import ./outlook { DaysLeft }

pub type Hint = hang(house: Int, name: Name) | take_down(house: Int) | send

pub fn next(game: Game, par: Int) -> Hint { step_toward(game, best_win(game, par)) }

fn step_toward(game: Game, goal: [Name]) -> Hint {
  // The mail is sent just when the goal is up, and a name that's offered can be hung at once.
  claim (result == :send) == every house, name in goal { game.signs[house] == name }
  claim if result is :hang(house, name) {
    name == goal[house]
      and game.signs[house] != name
      and game.has_letters_for(game.signs.with_item_at(house, some(name)))
  }

  // A sign only comes down if it has to go, and has a letter that another house is short of.
  claim if result is :take_down(house) {
    game.signs[house] != goal[house] and any other, name in goal {
      other != house and holds_up(game.signs[house], name, game.spare_for(other))
    }
  }

  wrong =
    List.filled_by(goal.size, house => house).filter(house => game.signs[house] != goal[house])
  if wrong.is_empty() { return :send }
  if wrong.first_where(house => game.spare_for(house).can_make(goal[house])) is some(house) {
    return :hang(house, goal[house])
  }

  // Every name that's wanted needs letters from a sign that has to go, so free one for the first.
  waiting = wrong[0]
  (name, box) = (goal[waiting], game.spare_for(waiting))
  letter = name.letters.first_where(it => name.count(it) > box.count(it))
    else panic("the box can't make this name")
  holder = wrong.first_where(
    house => house != waiting and game.signs[house] is some(sign) and sign.count(letter) > 0
  )

  :take_down(holder else panic("the box covers the goal"))
}

// Whether the sign has a letter that the box has too few of to make the name.
spec fn holds_up(sign: Name?, name: Name, box: LetterBox) -> Bool {
  sign is some(hung) and any letter: Letter {
    hung.count(letter) > 0 and name.count(letter) > box.count(letter)
  }
}

// Of the wins at par, returns one that leaves the fewest renames for the rest of the week.
fn best_win(game: Game, par: Int) -> List<Name> {
  days = DaysLeft.of(game.village, game.day())
  for later in 0..game.signs.size + 1 {
    aim = Aim { days, morning: game.morning, par, later }
    if aim.closest_to(game.signs) is some(goal) { return goal }
  }

  panic("par can be reached, and tomorrow every house can take the answer's name")
}

// Signs meet an aim if they win today with at most `par` renames, and the days after it can then be
// won with at most `later`.
data Aim { days: read DaysLeft, morning: [Name?], par: Int, later: Int }

// Keeps as many of the signs that the player has hung today as it can, taking them in order.
fn Aim.closest_to(self, signs: [Name?]) -> List<Name>? {
  var pinned: List<Name?> = List.filled(signs.size, none)
  var goal = try @meet(pinned, 0, @par)
  for house, sign in signs {
    if sign is none or sign == @morning[house] { continue }
    pinned[house] = sign
    if @meet(pinned, 0, @par) is some(closer) { goal = closer } else { pinned[house] = none }
  }

  goal
}

// Tries each choice of the old names to keep from this house on, with this many renames to spare. A
// house that has a name in `pinned` must take that one.
fn Aim.meet(self, pinned: [Name?], house: Int, renames: Int) -> List<Name>? {
  if renames < 0 { return none }
  if house == pinned.size { return @days.complete(pinned, @later) }
  former = @morning[house]
  if former is not none and pinned[house] is none {
    kept = List.filled_by(pinned.size, at => if at == house { former } else { pinned[at] })
    if @meet(kept, house + 1, renames) is some(signs) { return signs }
  }

  @meet(pinned, house + 1, renames - Int(former is not none))
}
