// Works out the player's next move toward a win at par.
import ./game { Game }
import ./names { Name }
import ./solver { Puzzle }

pub type Hint = hang(house: Int, name: Name) | take_down(house: Int) | send

pub fn next(game: Game, par: Int) -> Hint {
  goal = closest_win(game, par)
  wrong =
    List.filled_by(goal.size, house => house).filter(house => game.signs[house] != goal[house])
  if wrong.is_empty() { return :send }
  if wrong.first_where(house => game.spare_for(house).can_make(goal[house])) is some(house) {
    return :hang(house, goal[house])
  }

  // Every name that's wanted needs letters from a sign that has to go.
  :take_down(
    wrong.first_where(house => game.signs[house] is not none) else panic("the box covers the goal")
  )
}

// Keeps as many of the signs that the player has hung today as it can, taking them in order.
fn closest_win(game: Game, par: Int) -> List<Name> {
  puzzle = Puzzle.of(game)
  var pinned: List<Name?> = List.filled(game.signs.size, none)
  for house, sign in game.signs {
    if sign == game.morning[house] { continue }
    pinned[house] = sign
    if puzzle.solve(par, pinned) is none { pinned[house] = none }
  }

  puzzle.solve(par, pinned) else panic("par can be reached")
}
