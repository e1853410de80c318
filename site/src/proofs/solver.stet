// Why the search finds only wins, and misses none.
part of solver

// Whether all of these names could be hung together, beside those that have been chosen so far.
pub spec fn Options.allows(self, signs: [Name]) -> Bool {
  is_offered = every name in signs { @names.has(name) }
  has_letters = every letter: Letter { needed(signs, letter) <= @box.count(letter) }
  is_offered and has_letters and none_are_confusable(signs, @appetite)
}

// Whether `choose` could give this answer.
spec fn Options.solves(self, signs: [Name], old_signs: [Name?], extra: Int, renames: Int) -> Bool {
  signs.size == old_signs.size + extra and @allows(signs) and renamed(old_signs, signs) <= renames
}

// Whether `remaining` is what's left of the options once a name has been chosen.
pub spec fn leaves(options: Options, chosen: Name, skipped: Int, remaining: Options) -> Bool {
  require 0 <= skipped <= options.names.size

  has_paid = every letter: Letter {
    remaining.box.count(letter) == options.box.count(letter) - chosen.count(letter)
  }

  has_just_what_fits = every name: Name {
    remaining.names.has(name)
      == (options.names[skipped..].has(name)
        and remaining.box.can_make(name)
        and not post.are_confusable(name, chosen, options.appetite))
  }

  options.names.has(chosen)
    and remaining.appetite == options.appetite
    and has_paid
    and has_just_what_fits
}

// Whether the first few names are known to be in no allowed set of this size.
spec fn Options.has_ruled_out(self, count: Int, tried: Int) -> Bool {
  every signs: [Name] {
    if signs.size == count and @allows(signs) {
      every at, name in @names { at >= tried or not signs.has(name) }
    }
  }
}

// What the remaining options allow can be hung beside the chosen name.
pub proof fn adds_in_front(
  options: Options,
  chosen: Name,
  skipped: Int,
  remaining: Options,
  rest: [Name],
) {
  require 0 <= skipped <= options.names.size and leaves(options, chosen, skipped, remaining)
  require remaining.allows(rest)
  claim options.allows([chosen] + rest)
}

// Choosing one name of an allowed set leaves the rest of that set allowed.
pub proof fn takes_out(options: Options, signs: [Name], at: Int, skipped: Int, remaining: Options) {
  require 0 <= at < signs.size and options.allows(signs)
  require 0 <= skipped <= options.names.size and leaves(options, signs[at], skipped, remaining)
  require every other, name in signs { other == at or options.names[skipped..].has(name) }
  claim remaining.allows(signs.without(at))

  rest = signs.without(at)
  prove every letter: Letter { needed(rest, letter) <= remaining.box.count(letter) }
}

// A name that can't be joined by any of those after it is in no allowed set.
proof fn rules_out_next(options: Options, count: Int, at: Int, remaining: Options) {
  require 0 <= at < options.names.size and options.has_ruled_out(count, at)
  require leaves(options, options.names[at], at + 1, remaining)
  require every signs: [Name] { signs.size != count - 1 or not remaining.allows(signs) }
  claim options.has_ruled_out(count, at + 1)

  prove every signs: [Name] {
    if signs.size == count and options.allows(signs) { not signs.has(options.names[at]) }
  } by {
    if signs.find(options.names[at]) is some(found) {
      unconfusable_names_differ(signs, options.appetite)
      takes_out(options, signs, found, at + 1, remaining)
    }
  }
}

pub proof fn unconfusable_names_differ(signs: [Name], appetite: Appetite) {
  require none_are_confusable(signs, appetite)
  claim signs.all_distinct(name => name)
}

// The search can stop once fewer names are left than it needs.
proof fn too_few_left(options: Options, count: Int, tried: Int) {
  require 0 <= tried <= options.names.size and options.names.size - tried < count
  require options.has_ruled_out(count, tried)
  claim every signs: [Name] { signs.size != count or not options.allows(signs) }

  prove every signs: [Name] {
    if signs.size == count and options.allows(signs) { signs.size <= options.names.size - tried }
  } by {
    pigeonhole(signs, name => name, options.names[tried..])
  }
}

// The renames are the first house's and those of the rest, whatever names follow theirs.
proof fn renames_split(morning: [Name?], signs: [Name], rest: [Name]) {
  require 0 < morning.size <= signs.size and morning.size <= rest.size + 1
  require every house in 1..morning.size { rest[house - 1] == signs[house] }
  claim renamed(morning, signs)
    == Int(morning[0] is some(former) and signs[0] != former) + renamed(morning[1..], rest)

  if morning.size > 1 { renames_split(morning[..morning.size - 1], signs, rest) }
}

// An answer for the other houses gives one in which the first keeps its name.
proof fn keeping_solves(
  options: Options,
  name: Name,
  remaining: Options,
  rest: [Name],
  old_signs: [Name?],
  extra: Int,
  renames: Int,
) {
  require old_signs.size > 0
    and old_signs[0] == name
    and extra >= 0
    and leaves(options, name, 0, remaining)
  require remaining.solves(rest, old_signs[1..], extra, renames)
  claim options.solves([name] + rest, old_signs, extra, renames)

  adds_in_front(options, name, 0, remaining, rest)
  renames_split(old_signs, [name] + rest, rest)
}

// If the other houses then have no answer, none lets the first keep its name.
proof fn keeping_fails(
  options: Options,
  name: Name,
  remaining: Options,
  old_signs: [Name?],
  extra: Int,
  renames: Int,
) {
  require old_signs.size > 0 and extra >= 0 and leaves(options, name, 0, remaining)
  require every signs: [Name] { not remaining.solves(signs, old_signs[1..], extra, renames) }
  claim every signs: [Name] {
    not options.solves(signs, old_signs, extra, renames) or signs[0] != name
  }

  prove every signs: [Name] {
    if options.solves(signs, old_signs, extra, renames) and signs[0] == name {
      remaining.solves(signs.without(0), old_signs[1..], extra, renames)
    }
  } by {
    takes_out(options, signs, 0, 0, remaining)
    renames_split(old_signs, signs, signs.without(0))
  }
}

// A new name for the first house could as well be chosen last.
proof fn can_wait(options: Options, signs: [Name], old_signs: [Name?], extra: Int, renames: Int) {
  require old_signs.size > 0 and extra >= 0
  require options.solves(signs, old_signs, extra, renames) and old_signs[0] != signs[0]

  spec left = renames - Int(old_signs[0] is not none)
  claim left >= 0 and options.solves(signs[1..] + [signs[0]], old_signs[1..], extra + 1, left)

  prove [signs[0]] + signs[1..] == signs
  renames_split(old_signs, signs, signs[1..] + [signs[0]])
}

// The name that was chosen last can go to the first house.
proof fn waiting_solves(
  options: Options,
  rest: [Name],
  old_signs: [Name?],
  extra: Int,
  renames: Int,
) {
  require old_signs.size > 0 and extra >= 0
  require options.solves(rest, old_signs[1..], extra + 1, renames - Int(old_signs[0] is not none))

  spec last = rest.size - 1
  claim options.solves([rest[last]] + rest[..last], old_signs, extra, renames)

  renames_split(old_signs, [rest[last]] + rest[..last], rest)
}
