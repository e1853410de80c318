// Finds a way to win a day with as few renames as possible, by trying every one.
import ./game { Game }
import ./letter_box { LetterBox }
import ./names { Letter, Name }
import ./post
import ./snails { Appetite }
import ./village { Village }

part proofs/solver

// A day as it stood that morning.
pub type Puzzle {
  pub readonly morning: List<Name?>,
  pub readonly stock: LetterBox,
  pub readonly appetite: Appetite,
}
  claim every letter: Letter { @stock.count(letter) >= 0 }

pub fn Puzzle.of(game: Game) -> Puzzle {
  claim result.morning == game.morning and result.stock == game.stock
  claim result.appetite == game.day_plan().appetite

  Puzzle { morning: game.morning, stock: game.stock, appetite: game.day_plan().appetite }
}

// Counts how many of a letter it takes to make these signs.
pub spec fn needed(signs: [Name], letter: Letter) -> Int { signs.sum(name => name.count(letter)) }

// Whether no bite can make any of these names look like another.
pub spec fn none_are_confusable(signs: [Name], appetite: Appetite) -> Bool {
  every a, first in signs {
    every b, second in signs { a == b or not post.are_confusable(first, second, appetite) }
  }
}

// The brief's words: each house has a name from the list, the box has the letters for them all, and
// no bite can confuse two of them.
pub spec fn Puzzle.is_won_by(self, signs: [Name]) -> Bool {
  is_listed = every name in signs { names.all.has(name) }
  has_letters = every letter: Letter { needed(signs, letter) <= @stock.count(letter) }
  signs.size == @morning.size
    and is_listed
    and has_letters
    and none_are_confusable(signs, @appetite)
}

// The same words, for any one day of a village.
pub spec fn wins_day(plan: Village, day: Int, signs: [Name]) -> Bool {
  require 0 <= day < plan.days.size

  is_listed = every name in signs { names.all.has(name) }
  has_letters = every letter: Letter {
    needed(signs, letter) <= village.delivered(plan.days[..day + 1], letter)
  }

  signs.size == plan.days[day].houses
    and is_listed
    and has_letters
    and none_are_confusable(signs, plan.days[day].appetite)
}

// Counts the houses that had a name in the morning, and have another one on these signs.
pub spec fn renamed(morning: [Name?], signs: [Name]) -> Int {
  range_list(0, morning.size)
    .count(house => morning[house] is some(former) and signs.get(house) != former)
}

// Returns the fewest renames that win the day.
pub fn Puzzle.par(self) -> Int {
  // It can be done with this many, and it can't be done with fewer.
  claim any signs: [Name] { @is_won_by(signs) and renamed(@morning, signs) == result }
  claim every signs: [Name] { not @is_won_by(signs) or renamed(@morning, signs) >= result }

  options = Options.of(self)
  for renames in 0..@morning.size + 1 {
    if choose(options, @morning, 0, renames) is not none { return renames }
  }

  panic("every day of a village can be won")
}

// The search plays by the game's own rules. So no report has fewer renames than par, and the game
// accepts the signs that reach it.
pub proof fn agrees_with_game(game: Game, signs: [Name]) {
  require signs.size == game.signs.size and every name in signs { names.all.has(name) }

  spec day = Puzzle.of(game)
  claim day.is_won_by(signs)
    == (game.has_letters_for(signs.map(name => some(name)))
      and post.is_certain(signs, game.day_plan().appetite))
  claim if game.signs == signs.map(name => some(name)) {
    renamed(day.morning, signs) == game.renames_today()
  }
}

// The names that could still be hung, given those that have been chosen so far.
pub type Options { box: LetterBox, pub readonly names: List<Name>, appetite: Appetite }
  claim every letter: Letter { @box.count(letter) >= 0 }
  claim every name in @names {
    every letter: Letter { name.count(letter) <= @box.count(letter) }
  }

// Returns the options on one day of a village, before any name has been chosen.
pub fn Options.on_day(plan: Village, day: Int) -> Options {
  require 0 <= day < plan.days.size
  claim every signs: [Name] {
    wins_day(plan, day, signs) == (signs.size == plan.days[day].houses and result.allows(signs))
  }

  box = village.stock(plan.days, day)
  Options { box, names: box.choices(), appetite: plan.days[day].appetite }
}

pub fn Options.sorted_by(self, key: fn(Name) -> Int) -> Options {
  claim every signs: [Name] { result.allows(signs) == @allows(signs) }
  claim result.names == @names.sorted_by(key)

  Options { ..self, names: @names.sorted_by(key) }
}

fn Options.of(puzzle: Puzzle) -> Options {
  claim every signs: [Name] {
    puzzle.is_won_by(signs) == (signs.size == puzzle.morning.size and result.allows(signs))
  }

  Options { box: puzzle.stock, names: puzzle.stock.choices(), appetite: puzzle.appetite }
}

// Leaves out the first `skipped` names too.
pub fn Options.after(self, chosen: Name, skipped: Int = 0) -> Options {
  require @names.has(chosen) and 0 <= skipped <= @names.size
  claim leaves(self, chosen, skipped, result)
  claim result.names == @names[skipped..].filter(name => result.names.has(name))

  box = @box.without(chosen)
  names = @names[skipped..].filter(
    name => box.can_make(name) and not post.are_confusable(name, chosen, @appetite)
  )
  Options { box, names, appetite: @appetite }
}

// Returns a name for each of these houses, with at most this many renames, and then `extra` more.
fn choose(options: Options, old_signs: [Name?], extra: Int, renames: Int) -> List<Name>? {
  require extra >= 0 and renames >= 0
  claim if result is some(signs) { options.solves(signs, old_signs, extra, renames) }
  claim if result is none {
    every signs: [Name] { not options.solves(signs, old_signs, extra, renames) }
  }

  sign = old_signs.first() else return choose_freely(options, extra)
  if sign is some(name) and options.names.has(name) {
    remaining = options.after(name)
    if choose(remaining, old_signs[1..], extra, renames) is some(rest) {
      proof keeping_solves(options, name, remaining, rest, old_signs, extra, renames)
      return [name] + rest
    }

    proof keeping_fails(options, name, remaining, old_signs, extra, renames)
  }

  // This house's new name is chosen last, once the kept names have ruled out most of the others.
  cost = if sign is none { 0 } else { 1 }
  prove every signs: [Name] {
    if options.solves(signs, old_signs, extra, renames) {
      cost <= renames
        and options.solves(signs[1..] + [signs[0]], old_signs[1..], extra + 1, renames - cost)
    }
  } by {
    can_wait(options, signs, old_signs, extra, renames)
  }

  if cost > renames { return none }
  rest = try choose(options, old_signs[1..], extra + 1, renames - cost)
  proof waiting_solves(options, rest, old_signs, extra, renames)
  [rest[rest.size - 1]] + rest[..rest.size - 1]
}

fn choose_freely(options: Options, count: Int) -> List<Name>? {
  require count >= 0
  claim if result is some(signs) { signs.size == count and options.allows(signs) }
  claim if result is none {
    every signs: [Name] { signs.size != count or not options.allows(signs) }
  }

  if count == 0 { return List<Name>() }

  // Order doesn't matter, so each name is only tried with those that come after it.
  for at in 0..options.names.size - count + 1 {
    // The names that are skipped from here on belong to no answer.
    invariant options.has_ruled_out(count, at)

    name = options.names[at]
    remaining = options.after(name, skipped: at + 1)
    if choose_freely(remaining, count - 1) is some(rest) {
      proof adds_in_front(options, name, at + 1, remaining, rest)
      return [name] + rest
    }

    proof rules_out_next(options, count, at, remaining)
  }

  proof too_few_left(options, count, max(options.names.size - count + 1, 0))
  none
}
