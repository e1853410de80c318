// Why the search finds only ways across a stretch, and misses none.
part of search

pub spec fn has_no_repeats(signs: [Name]) -> Bool { signs.all_distinct(name => name) }

pub spec fn DayAhead.is_won_by(self, signs: [Name]) -> Bool {
  claim if result { has_no_repeats(signs) }

  signs.size == @houses
    and has_no_repeats(signs)
    and has_all(signs, @required)
    and @options.allows(@freely_chosen(signs))
}

pub spec fn has_all(signs: [Name], wanted: [Name]) -> Bool {
  every name in wanted { signs.has(name) }
}

pub spec fn DayAhead.freely_chosen(self, signs: [Name]) -> [Name] {
  signs.filter(name => not @required.has(name))
}

// Whether the other day is this one, but for having its own required names up too.
pub spec fn DayAhead.is_narrowed_to(self, other: DayAhead) -> Bool {
  other.houses == @houses and every signs: [Name] {
    other.is_won_by(signs) == (@is_won_by(signs) and has_all(signs, other.required))
  }
}

spec fn win_each(days: [DayAhead], rows: [List<Name>]) -> Bool {
  rows.size == days.size and every at, signs in rows { days[at].is_won_by(signs) }
}

pub spec fn lost(earlier: [Name], later: [Name]?) -> Int {
  earlier.count(name => later is some(signs) and not signs.has(name))
}

// Counts the names that come down, on the way through each of the rows.
pub spec fn losses(from: [Name], rows: [List<Name>], to: [Name]?) -> Int {
  next = rows.first() else return lost(from, to)
  lost(from, next) + losses(next, rows[1..], to)
}

pub spec fn Stretch.is_crossed_by(self, rows: [List<Name>]) -> Bool {
  win_each(@days, rows) and losses(@from, rows, @to) <= @renames
}

// Whether the rows cross the stretch, and one day has these names in some order.
spec fn Stretch.is_crossed_with(self, rows: [List<Name>], day: Int, signs: [Name]) -> Bool {
  @is_crossed_by(rows) and 0 <= day < rows.size and is_permutation(rows[day], signs)
}

// Whether `fill` could come to these rows, by adding `rest` to the names that it has chosen.
spec fn Stretch.is_open_to(
  self,
  rows: [List<Name>],
  day: Int,
  chosen: [Name],
  rest: [Name],
  options: Options,
  allowance: Int,
) -> Bool {
  @is_crossed_with(rows, day, chosen + rest)
    and options.allows(rest)
    and rest.sum(name => @price(name)) <= allowance
}

spec fn Stretch.is_dead_end(
  self,
  day: Int,
  chosen: [Name],
  options: Options,
  allowance: Int,
) -> Bool {
  every rows: [List<Name>] {
    every rest: [Name] { not @is_open_to(rows, day, chosen, rest, options, allowance) }
  }
}

// Whether the chosen names win the day, with any others that the options allow for the other
// houses.
spec fn DayAhead.is_completed_by(self, chosen: [Name], options: Options) -> Bool {
  every rest: [Name] {
    if chosen.size + rest.size == @houses and options.allows(rest) { @is_won_by(chosen + rest) }
  }
}

// Whether the first few options are known to be no help.
spec fn Stretch.has_ruled_out(
  self,
  day: Int,
  chosen: [Name],
  options: Options,
  allowance: Int,
  tried: Int,
) -> Bool {
  every rows: [List<Name>] {
    every rest: [Name] {
      if @is_open_to(rows, day, chosen, rest, options, allowance) {
        every at, name in options.names { at >= tried or not rest.has(name) }
      }
    }
  }
}

spec fn Stretch.is_cheapest_first(self, offered: [Name]) -> Bool {
  every later in 0..offered.size {
    every earlier in 0..later { @price(offered[earlier]) <= @price(offered[later]) }
  }
}

// Whether the rows fall into two stretches, which meet at these signs.
spec fn Stretch.is_split_at(self, rows: [List<Name>], day: Int, signs: [Name]) -> Bool {
  require 0 <= day < rows.size == @days.size

  (before, behind) = (losses(@from, rows[..day], signs), losses(signs, rows[day + 1..], @to))
  win_each(@days[..day], rows[..day])
    and win_each(@days[day + 1..], rows[day + 1..])
    and lost(@from, signs) <= before
    and lost(signs, @to) <= behind
    and before + behind <= @renames
}

// Names that are all different can't be found in a list more often than it has them.
proof fn counts_once(some_names: [Name], signs: [Name], is_counted: fn(Name) -> Bool) {
  require has_no_repeats(some_names)
  claim some_names.count(name => signs.has(name) and is_counted(name)) <= signs.count(is_counted)

  pigeonhole(
    some_names.filter(name => signs.has(name) and is_counted(name)),
    name => name,
    signs.filter(is_counted),
  )
}

// A name that's gone by the end came down somewhere on the way.
proof fn has_no_shortcut(from: [Name], rows: [List<Name>], to: [Name]?) {
  require has_no_repeats(from) and every signs in rows { has_no_repeats(signs) }
  claim lost(from, to) <= losses(from, rows, to)

  if rows.size > 0 {
    has_no_shortcut(rows[0], rows[1..], to)
    counts_once(from, rows[0], name => to is some(signs) and not signs.has(name))
  }
}

proof fn losses_split(from: [Name], rows: [List<Name>], day: Int, signs: [Name], to: [Name]?) {
  require 0 <= day < rows.size and is_permutation(rows[day], signs)
  claim losses(from, rows, to)
    == losses(from, rows[..day], signs) + losses(signs, rows[day + 1..], to)

  if day > 0 { losses_split(rows[0], rows[1..], day - 1, signs, to) }
}

proof fn passes_through(from: [Name], rows: [List<Name>], day: Int, to: [Name]?) {
  require 0 <= day < rows.size
  require has_no_repeats(from) and every signs in rows { has_no_repeats(signs) }
  claim lost(from, rows[day]) + lost(rows[day], to) <= losses(from, rows, to)

  losses_split(from, rows, day, rows[day], to)

  // Neither half can do better than going straight there.
  has_no_shortcut(from, rows[..day], rows[day])
  has_no_shortcut(rows[day], rows[day + 1..], to)
}

proof fn splits(stretch: Stretch, rows: [List<Name>], day: Int, signs: [Name]) {
  require has_no_repeats(stretch.from) and stretch.is_crossed_with(rows, day, signs)
  claim stretch.is_split_at(rows, day, signs)

  losses_split(stretch.from, rows, day, signs, stretch.to)

  // Each half loses at least the names that its ends don't share.
  has_no_shortcut(stretch.from, rows[..day], signs)
  has_no_shortcut(signs, rows[day + 1..], stretch.to)
}

proof fn joins(stretch: Stretch, earlier: [List<Name>], signs: List<Name>, later: [List<Name>]) {
  spec day = earlier.size

  require day < stretch.days.size and stretch.days[day].is_won_by(signs)
  require win_each(stretch.days[..day], earlier) and win_each(stretch.days[day + 1..], later)
  require losses(stretch.from, earlier, signs) + losses(signs, later, stretch.to) <= stretch.renames

  claim stretch.is_crossed_by(earlier + [signs] + later)

  losses_split(stretch.from, earlier + [signs] + later, day, signs, stretch.to)
}

// A day's prices come to what's lost on either side of it, and one for each new house.
proof fn prices_add_up(stretch: Stretch, signs: [Name]) {
  require has_no_repeats(stretch.from)
  claim signs.sum(name => stretch.price(name))
    <= lost(stretch.from, signs) + lost(signs, stretch.to) + signs.size - stretch.from.size

  counts_once(stretch.from, signs, name => stretch.from.has(name))
  prove signs.sum(name => stretch.price(name))
    == signs.size - signs.count(name => stretch.from.has(name)) + lost(signs, stretch.to)
}

pub proof fn needs_each_day(stretch: Stretch, day: Int) {
  require has_no_repeats(stretch.from) and 0 <= day < stretch.days.size

  spec alone = Stretch { ..stretch, days: stretch.days[day..day + 1] }
  claim every rows: [List<Name>] {
    if stretch.is_crossed_by(rows) { alone.is_crossed_by(rows[day..day + 1]) }
  } by {
    passes_through(stretch.from, rows, day, stretch.to)
  }
}

proof fn is_within_allowance(stretch: Stretch, day: Int, options: Options, allowance: Int) {
  require has_no_repeats(stretch.from) and 0 <= day < stretch.days.size

  spec ahead = stretch.days[day]

  require allowance
    == stretch.renames
      + ahead.houses
      - stretch.from.size
      - ahead.required.sum(name => stretch.price(name))
  require every signs: [Name] {
    options.allows(signs) == stretch.days[day].options.allows(signs)
  }

  claim every rows: [List<Name>] {
    if stretch.is_crossed_by(rows) {
      stretch.is_open_to(
        rows,
        day,
        ahead.required,
        ahead.freely_chosen(rows[day]),
        options,
        allowance,
      )
    }
  } by {
    splits_off_required(ahead, rows[day])
    passes_through(stretch.from, rows, day, stretch.to)
    prices_add_up(stretch, rows[day])
  }
}

proof fn stays_allowed(
  day: DayAhead,
  chosen: [Name],
  options: Options,
  name: Name,
  skipped: Int,
  remaining: Options,
) {
  require 0 <= skipped <= options.names.size and solver.leaves(options, name, skipped, remaining)
  require day.is_completed_by(chosen, options)
  claim day.is_completed_by(chosen + [name], remaining)

  prove every rest: [Name] {
    if chosen.size + 1 + rest.size == day.houses and remaining.allows(rest) {
      day.is_won_by(chosen + [name] + rest)
    }
  } by {
    solver.adds_in_front(options, name, skipped, remaining, rest)
  }
}

// No names cost less than the same number from the front of the list.
proof fn front_is_cheapest(stretch: Stretch, offered: [Name], signs: [Name]) {
  require stretch.is_cheapest_first(offered) and has_no_repeats(signs)
  require every name in signs { offered.has(name) }
  claim signs.size <= offered.size
    and offered[..signs.size].sum(name => stretch.price(name))
      <= signs.sum(name => stretch.price(name))

  if signs.size > 0 {
    at = signs.find(offered[0]) else 0
    front_is_cheapest(stretch, offered[1..], signs.without(at))
  }
}

// A name that leads nowhere with those after it is no help.
proof fn rules_out_next(
  stretch: Stretch,
  day: Int,
  chosen: [Name],
  options: Options,
  allowance: Int,
  at: Int,
  remaining: Options,
) {
  require 0 <= at < options.names.size
  require stretch.has_ruled_out(day, chosen, options, allowance, at)

  spec name = options.names[at]
  spec left = allowance - stretch.price(name)

  require solver.leaves(options, name, at + 1, remaining)
  require stretch.is_dead_end(day, chosen + [name], remaining, left)

  claim stretch.has_ruled_out(day, chosen, options, allowance, at + 1)

  prove every rows: [List<Name>] {
    every rest: [Name] {
      if stretch.is_open_to(rows, day, chosen, rest, options, allowance) { not rest.has(name) }
    }
  } by {
    if rest.find(name) is some(found) {
      prove has_no_repeats(rest)
      solver.takes_out(options, rest, found, at + 1, remaining)
      prove stretch.is_open_to(rows, day, chosen + [name], rest.without(found), remaining, left)
    }
  }
}

// The search can stop once the options that are left are too few, or too dear.
proof fn nothing_is_left(
  stretch: Stretch,
  day: Int,
  chosen: [Name],
  options: Options,
  allowance: Int,
  tried: Int,
) {
  require 0 <= day < stretch.days.size and chosen.size < stretch.days[day].houses
  require 0 <= tried <= options.names.size and stretch.is_cheapest_first(options.names)
  require stretch.has_ruled_out(day, chosen, options, allowance, tried)

  spec end = tried + stretch.days[day].houses - chosen.size

  require end > options.names.size
    or options.names[tried..end].sum(name => stretch.price(name)) > allowance

  claim every rows: [List<Name>] {
    every rest: [Name] {
      if stretch.is_open_to(rows, day, chosen, rest, options, allowance) { false }
    }
  } by {
    front_is_cheapest(stretch, options.names[tried..], rest)
  }
}

// Any win is the required names and some others, and `fill` only has to find the others.
pub proof fn splits_off_required(day: DayAhead, signs: [Name]) {
  require day.is_won_by(signs)
  claim is_permutation(signs, day.required + day.freely_chosen(signs))
}

proof fn required_can_be_completed(day: DayAhead, options: Options) {
  require every signs: [Name] { options.allows(signs) == day.options.allows(signs) }
  claim day.is_completed_by(day.required, options)
}

// Requiring a name leaves just the wins that have it.
proof fn requires_one_more(before: DayAhead, name: Name, after: DayAhead) {
  require after.houses == before.houses and after.required == before.required + [name]
  require solver.leaves(before.options, name, 0, after.options)
  claim before.is_narrowed_to(after)

  prove every signs: [Name] {
    if has_no_repeats(signs) and signs.has(name) {
      before.options.allows(before.freely_chosen(signs))
        == after.options.allows(after.freely_chosen(signs))
    }
  } by {
    (longer, rest) = (before.freely_chosen(signs), after.freely_chosen(signs))
    prove is_permutation(longer, [name] + rest)
    prove before.options.allows(longer) == before.options.allows([name] + rest)
    if after.options.allows(rest) {
      solver.adds_in_front(before.options, name, 0, after.options, rest)
    }

    if before.options.allows(longer) {
      solver.takes_out(before.options, [name] + rest, 0, 0, after.options)
      prove ([name] + rest).without(0) == rest
    }
  }
}
