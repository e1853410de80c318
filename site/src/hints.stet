// Works out the player's next move toward a win at par.
import ./game { Game }
import ./letter_box { LetterBox }
import ./names { Letter, Name }
import ./solver { Puzzle }

pub type Hint = hang(house: Int, name: Name) | take_down(house: Int) | send

pub fn next(game: Game, par: Int) -> Hint { step_toward(game, closest_win(game, par)) }

fn step_toward(game: Game, goal: [Name]) -> Hint {
  // The mail is sent just when the goal is up, and a name that's offered can be hung at once.
  claim (result == :send) == every house, name in goal { game.signs[house] == name }
  claim if result is :hang(house, name) {
    name == goal[house]
      and game.signs[house] != name
      and game.has_letters_for(game.signs.with_item_at(house, some(name)))
  }

  // A sign only comes down if it has to go, and has a letter that another house is short of.
  claim if result is :take_down(house) {
    game.signs[house] != goal[house] and any other, name in goal {
      other != house and holds_up(game.signs[house], name, game.spare_for(other))
    }
  }

  wrong =
    List.filled_by(goal.size, house => house).filter(house => game.signs[house] != goal[house])
  if wrong.is_empty() { return :send }
  if wrong.first_where(house => game.spare_for(house).can_make(goal[house])) is some(house) {
    return :hang(house, goal[house])
  }

  // Every name that's wanted needs letters from a sign that has to go, so free one for the first.
  waiting = wrong[0]
  (name, box) = (goal[waiting], game.spare_for(waiting))
  letter = name.letters.first_where(it => name.count(it) > box.count(it))
    else panic("the box can't make this name")
  holder = wrong.first_where(
    house => house != waiting and game.signs[house] is some(sign) and sign.count(letter) > 0
  )

  :take_down(holder else panic("the box covers the goal"))
}

// Whether the sign has a letter that the box has too few of to make the name.
spec fn holds_up(sign: Name?, name: Name, box: LetterBox) -> Bool {
  sign is some(hung) and any letter: Letter {
    hung.count(letter) > 0 and name.count(letter) > box.count(letter)
  }
}

// Keeps as many of the signs that the player has hung today as it can, taking them in order.
fn closest_win(game: Game, par: Int) -> List<Name> {
  puzzle = Puzzle.of(game)
  var pinned: List<Name?> = List.filled(game.signs.size, none)
  for house, sign in game.signs {
    if sign == game.morning[house] { continue }
    pinned[house] = sign
    if puzzle.solve(par, pinned) is none { pinned[house] = none }
  }

  puzzle.solve(par, pinned) else panic("par can be reached")
}
