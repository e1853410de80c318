// Finds a way to win a day with as few renames as possible, by trying every one.
import ./game { Game }
import ./letter_box { LetterBox }
import ./names { Name }
import ./post
import ./snails { Appetite }

// A day as it stood that morning.
pub data Puzzle { morning: List<Name?>, stock: LetterBox, appetite: Appetite }

pub fn Puzzle.of(game: Game) -> Puzzle {
  Puzzle { morning: game.morning, stock: game.stock, appetite: game.today().appetite }
}

// Returns the fewest renames that win the day.
pub fn Puzzle.par(self) -> Int {
  options = Options.of(self)
  for renames in 0..@morning.size + 1 {
    if choose(options, @morning, 0, renames) is not none { return renames }
  }

  panic("every day of a village can be won")
}

// Returns a winning name for each house, with at most this many renames. A house that has a name in
// `pinned` must take that one.
pub fn Puzzle.solve(self, renames: Int, pinned: [Name?]) -> List<Name>? {
  var options = Options.of(self)
  var open_signs = List<Name?>(), renames_left = renames
  for house, sign in @morning {
    if pinned[house] is some(name) {
      if not options.names.has(name) { return none }
      options = options.after(name)
      if sign is not none and sign != name { renames_left -= 1 }
    } else {
      open_signs.push(sign)
    }
  }

  if renames_left < 0 { return none }
  fill_gaps(pinned, try choose(options, open_signs, 0, renames_left))
}

// The names that could still be hung, given those that have been chosen so far.
type Options { box: LetterBox, names: List<Name>, appetite: Appetite }

fn Options.of(puzzle: Puzzle) -> Options {
  Options { box: puzzle.stock, names: puzzle.stock.choices(), appetite: puzzle.appetite }
}

// Leaves out the first `skipped` names too.
fn Options.after(self, chosen: Name, skipped: Int = 0) -> Options {
  box = @box.without(chosen)
  names = @names[skipped..].filter(
    name => box.can_make(name) and not post.are_confusable(name, chosen, @appetite)
  )
  Options { box, names, appetite: @appetite }
}

// Returns a name for each of these houses, with at most this many renames, and then `extra` more.
fn choose(options: Options, old_signs: [Name?], extra: Int, renames: Int) -> List<Name>? {
  sign = old_signs.first() else return choose_freely(options, extra)
  if sign is some(name) and options.names.has(name) {
    if choose(options.after(name), old_signs[1..], extra, renames) is some(rest) {
      return [name] + rest
    }
  }

  // This house's new name is chosen last, once the kept names have ruled out most of the others.
  cost = if sign is none { 0 } else { 1 }
  if cost > renames { return none }
  rest = try choose(options, old_signs[1..], extra + 1, renames - cost)
  [rest[rest.size - 1]] + rest[..rest.size - 1]
}

fn choose_freely(options: Options, count: Int) -> List<Name>? {
  if count == 0 { return List<Name>() }

  // Order doesn't matter, so each name is only tried with those that come after it.
  for at in 0..options.names.size - count + 1 {
    name = options.names[at]
    if choose_freely(options.after(name, skipped: at + 1), count - 1) is some(rest) {
      return [name] + rest
    }
  }

  none
}

fn fill_gaps(signs: [Name?], take fillers: List<Name>) -> List<Name> {
  signs.map(sign => sign else fillers.remove(0))
}
