// Finds a way to win a day with as few renames as possible, by trying every one.
import ./game { Game }
import ./letter_box { LetterBox }
import ./names { Name }
import ./post
import ./snails { Appetite }

// A day as it stood that morning.
pub data Puzzle { morning: List<Name?>, stock: LetterBox, appetite: Appetite }

pub fn Puzzle.of(game: Game) -> Puzzle {
  Puzzle { morning: game.morning, stock: game.stock, appetite: game.today().appetite }
}

// Returns the fewest renames that win the day.
pub fn Puzzle.par(self) -> Int {
  for renames in 0..=@morning.size {
    if @solve(renames, List.filled(@morning.size, none)) is not none { return renames }
  }

  panic("every day of a village can be won")
}

// Returns a winning name for each house, with at most this many renames. A house that has a name in
// `pinned` must take that one.
pub fn Puzzle.solve(self, renames: Int, pinned: [Name?]) -> List<Name>? {
  var options = Options { box: @stock, names: @stock.choices(), appetite: @appetite }
  var open_signs = List<Name?>(), renames_left = renames
  for house, sign in @morning {
    if pinned[house] is some(name) {
      if not options.names.has(name) { return none }
      options = options.after(name)
      if sign is not none and sign != name { renames_left -= 1 }
    } else {
      open_signs.push(sign)
    }
  }

  if renames_left < 0 { return none }
  chosen = try choose(options, open_signs.size, open_signs.filter_map(sign => sign), renames_left)
  fill_gaps(pinned, fill_gaps_around_kept(open_signs, chosen))
}

// The names that could still be hung, given those that have been chosen so far.
type Options { box: LetterBox, names: List<Name>, appetite: Appetite }

// Leaves out the first `skipped` names too.
fn Options.after(self, chosen: Name, skipped: Int = 0) -> Options {
  box = @box.without(chosen)
  names = @names[skipped..].filter(
    name => box.can_make(name) and not post.are_confusable(name, chosen, @appetite)
  )
  Options { box, names, appetite: @appetite }
}

// Chooses `count` names, which include all but `renames` of the old ones.
fn choose(options: Options, count: Int, old_names: [Name], renames: Int) -> List<Name>? {
  name = old_names.first() else return choose_freely(options, count)
  if options.names.has(name) {
    if choose(options.after(name), count - 1, old_names[1..], renames) is some(rest) {
      return [name] + rest
    }
  }

  if renames == 0 { none } else { choose(options, count, old_names[1..], renames - 1) }
}

fn choose_freely(options: Options, count: Int) -> List<Name>? {
  if count == 0 { return List<Name>() }

  // Order doesn't matter, so each name is only tried with those that come after it.
  for at in 0..=options.names.size - count {
    name = options.names[at]
    if choose_freely(options.after(name, skipped: at + 1), count - 1) is some(rest) {
      return [name] + rest
    }
  }

  none
}

// Gives out the chosen names, so that a house whose own name was chosen keeps it.
fn fill_gaps_around_kept(signs: [Name?], take chosen: List<Name>) -> List<Name> {
  var kept = List<Name?>()
  for sign in signs {
    at = chosen.find_where(name => sign == name)
    kept.push(at.map(found => chosen.remove(found)))
  }

  fill_gaps(kept, chosen)
}

fn fill_gaps(signs: [Name?], take fillers: List<Name>) -> List<Name> {
  signs.map(sign => sign else fillers.remove(0))
}
