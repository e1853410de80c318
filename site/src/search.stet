// The search under the outlook and hints, which finds names to win a run of days.
//
// A name that stays up may as well stay on its house, so the search only asks which names are up on
// each day. A rename is then a name that's up on one day and gone on the next.
//
// Three functions call each other to cross a Stretch of days:
//
// 1. `cross` chooses the day that has the fewest ways to win it, which may be in the middle.
// 2. `fill` tries each set of names that wins that day, adding one name at a time.
// 3. `cross_by` takes one such set as settled. That splits the stretch into the days before it and
//    the days after it, and it has `cross` do each, with the renames shared between them.
//
// Most sets would take too many renames, and prices let `fill` pass over them. A name's price is 1
// if it isn't up before the stretch, plus 1 if it's gone after the stretch. Either means a rename
// somewhere, since a name that goes up takes another's place, and one that's gone has come down.
// The exception is a new house's first name, which replaces none. So a day's prices can add up to
// no more than its allowance: the stretch's renames, plus one for each house that's new by then.
// With the cheapest names first, `fill` can stop as soon as the next few would go over that.
//
// Prices only rule sets out. The other days may need more renames, which `cross_by` finds out.
import ./names { Name }
import ./solver { Options, wins_day }
import ./village { HouseCount, Village }

part proofs/search

// The signs that are up at the end of each of a run of days.
pub type Rows = List<List<Name>>

// A day that's still to be won. The `required` names have to be up, on any of its houses, and the
// options are for the others. The last two fields only say which day to settle first.
pub type DayAhead {
  pub readonly houses: HouseCount,
  pub readonly required: List<Name> = [],
  options: Options,
  guessed_ways: F64,  // Roughly how many ways there are to win it, with no names required.
  is_nearly_settled: Bool = false,  // Whether the required names leave only a few ways.
}
  claim @required.size <= @houses and has_no_repeats(@required)
  claim every name in @required { not @options.names.has(name) }

// Returns the village's days, from this one to the last.
pub fn days_from(plan: Village, first_day: Int) -> List<DayAhead> {
  require 0 <= first_day <= plan.days.size
  claim first_day + result.size == plan.days.size
  claim every at, day in result {
    day.required.is_empty() and day.houses == plan.days[first_day + at].houses
  }

  claim every at, day in result {
    every signs: [Name] {
      day.is_won_by(signs) == wins_day(plan, first_day + at, signs)
    }
  }

  List.filled_by(plan.days.size - first_day, at => DayAhead.of(plan, first_day + at))
}

// The guess goes by how many names are left to choose from, as the answer's are hung one by one.
fn DayAhead.of(plan: Village, day: Int) -> DayAhead {
  require 0 <= day < plan.days.size
  claim result.required.is_empty() and result.houses == plan.days[day].houses
  claim every signs: [Name] { result.is_won_by(signs) == wins_day(plan, day, signs) }

  houses = plan.days[day].houses
  options = Options.on_day(plan, day)
  var left = copy options, guessed_ways = 1.0
  for hung, name in plan.answer[..houses] {
    guessed_ways *= F64(left.names.size) / F64(hung + 1)
    left = left.after(name)
  }

  DayAhead { houses, options, guessed_ways }
}

// Anything from 20 to 500 made the slowest known hints about as quick.
const few_ways = 100

// Returns none if these names can't all be up together.
pub fn DayAhead.requiring(self, required: [Name]) -> DayAhead? {
  require @required.is_empty() and required.size <= @houses
  claim if result is some(day) { day.required == required and @is_narrowed_to(day) }
  claim if result is none and has_no_repeats(required) {
    every signs: [Name] { not (@is_won_by(signs) and has_all(signs, required)) }
  }

  var day = copy self
  for at, name in required {
    invariant day.required == required[..at] and @is_narrowed_to(day)

    if not day.options.names.has(name) { return none }
    spec before = day
    day = DayAhead { ..day, required: required[..at + 1], options: day.options.after(name) }
    proof requires_one_more(before, name, day)
  }

  day.is_nearly_settled = count_ways(day.options, @houses - required.size, few_ways) < few_ways
  day
}

// Counts the ways to choose this many of the options, but stops at the limit.
fn count_ways(options: Options, wanted: Int, limit: Int) -> Int {
  if wanted == 0 { return 1 }
  var ways = 0
  for at, name in options.names {
    if ways >= limit or at + wanted > options.names.size { break }
    ways += count_ways(options.after(name, skipped: at + 1), wanted - 1, limit - ways)
  }

  ways
}

// Days to be won with at most this many renames. `from` has the names that are up before them, and
// `to` those of the day after, unless they end the week.
pub data Stretch { from: [Name], days: [DayAhead], to: [Name]?, renames: Int }

fn is_gone(name: Name, later: [Name]?) -> Bool { later is some(signs) and not signs.has(name) }

fn gone(earlier: [Name], later: [Name]?) -> Int { earlier.count(name => is_gone(name, later)) }

// A name that's up in the middle of the stretch may have to be put up, and may have to come down.
fn Stretch.price(self, name: Name) -> Int { Int(not @from.has(name)) + Int(is_gone(name, @to)) }

// Returns the day that seems to have the fewest ways to win it, or the later of two that tie.
fn tightest_day(days: [DayAhead]) -> Int {
  require not days.is_empty()
  claim 0 <= result < days.size

  var tightest = 0
  for at, day in days {
    if day.is_nearly_settled { return at }
    if day.guessed_ways <= days[tightest].guessed_ways { tightest = at }
  }

  tightest
}

// Returns names for each day of the stretch, or none if it can't be won with so few renames.
pub fn cross(stretch: Stretch) -> Rows? {
  proved require has_no_repeats(stretch.from)
  claim if result is some(rows) { stretch.is_crossed_by(rows) }
  claim if result is none {
    every rows: [List<Name>] { not stretch.is_crossed_by(rows) }
  }

  days = stretch.days
  if days.is_empty() {
    return if gone(stretch.from, stretch.to) <= stretch.renames { Rows() } else { none }
  }

  tightest = tightest_day(days)

  // If any other day is out of reach by itself, there's no need to try each way of winning this
  // one.
  for at in 0..days.size {
    if at != tightest and cross(Stretch { ..stretch, days: days[at..at + 1] }) is none {
      proof needs_each_day(stretch, at)
      return none
    }
  }

  // A new house's first name is put up for free.
  required = days[tightest].required
  allowance = stretch.renames
    + days[tightest].houses
    - stretch.from.size
    - required.sum(name => stretch.price(name))
  options = days[tightest].options.sorted_by(name => stretch.price(name))
  proof is_within_allowance(stretch, tightest, options, allowance)
  proof required_can_be_completed(days[tightest], options)
  fill(stretch, tightest, required, options, allowance)
}

// Tries each way of adding to one day's chosen names, for prices that come to no more than the
// allowance. The options have the cheapest first.
fn fill(stretch: Stretch, day: Int, chosen: [Name], options: Options, allowance: Int) -> Rows? {
  proved require has_no_repeats(stretch.from) and 0 <= day < stretch.days.size
  proved require chosen.size <= stretch.days[day].houses
    and stretch.is_cheapest_first(options.names)
  proved require stretch.days[day].is_completed_by(chosen, options)
  claim if result is some(rows) { stretch.is_crossed_by(rows) }
  claim if result is none {
    every rows: [List<Name>] {
      every rest: [Name] {
        not stretch.is_open_to(rows, day, chosen, rest, options, allowance)
      }
    }
  }

  wanted = stretch.days[day].houses - chosen.size
  if wanted == 0 {
    prove options.allows([]) and chosen + [] == chosen
    return cross_by(stretch, day, chosen)
  }

  // Order doesn't matter, so each name is only tried with those that come after it.
  var at = 0
  while at + wanted <= options.names.size
      and options.names[at..at + wanted].sum(name => stretch.price(name)) <= allowance {
    // The names that are skipped from here on belong to no answer.
    invariant 0 <= at <= options.names.size
    invariant stretch.has_ruled_out(day, chosen, options, allowance, at)

    name = options.names[at]
    remaining = options.after(name, skipped: at + 1)
    proof stays_allowed(stretch.days[day], chosen, options, name, at + 1, remaining)
    rows = fill(stretch, day, chosen + [name], remaining, allowance - stretch.price(name))
    if rows is not none { return rows }
    proof rules_out_next(stretch, day, chosen, options, allowance, at, remaining)
    at += 1
  }

  proof nothing_is_left(stretch, day, chosen, options, allowance, at)
  none
}

// With one day's names settled, the days before it take as few renames as they can, and those after
// it get the rest.
fn cross_by(stretch: Stretch, day: Int, signs: [Name]) -> Rows? {
  proved require has_no_repeats(stretch.from) and 0 <= day < stretch.days.size
  proved require stretch.days[day].is_won_by(signs)
  claim if result is some(rows) { stretch.is_crossed_by(rows) }
  claim if result is none {
    every rows: [List<Name>] { not stretch.is_crossed_with(rows, day, signs) }
  }

  (days_before, days_after) = (stretch.days[..day], stretch.days[day + 1..])
  prove every rows: [List<Name>] {
    if stretch.is_crossed_with(rows, day, signs) { stretch.is_split_at(rows, day, signs) }
  } by {
    splits(stretch, rows, day, signs)
  }

  for used in gone(stretch.from, signs)..stretch.renames - gone(signs, stretch.to) + 1 {
    invariant every rows: [List<Name>] {
      not stretch.is_crossed_with(rows, day, signs)
        or losses(stretch.from, rows[..day], signs) >= used
    }

    if cross(Stretch { ..stretch, days: days_before, to: signs, renames: used }) is some(earlier) {
      renames = stretch.renames - used
      later = try cross(Stretch { ..stretch, from: signs, days: days_after, renames })
      proof joins(stretch, earlier, signs, later)
      return earlier + [signs] + later
    }
  }

  none
}
