// The fewest renames that a week can still end with, and what each day's names have cost.
//
// A name that stays up may as well stay on its house, so the search only asks which names are up on
// each day. A rename is then a name that's up on one day and gone on the next.
import ./game { Game, Report, changed, counts_changes, signs_after }
import ./names { Name }
import ./post
import ./solver { Options, wins_day }
import ./village { HouseCount, Village }

part proofs/outlook

// The signs that are up at the end of each of a run of days.
type Rows = List<List<Name>>

// Whether these signs win each of the village's days, from the given one to the last.
pub spec fn wins_the_rest(plan: Village, first_day: Int, rows: [List<Name>]) -> Bool {
  require first_day >= 0

  first_day + rows.size == plan.days.size
    and every at, signs in rows { wins_day(plan, first_day + at, signs) }
}

// Counts the renames that it takes to put up each row of signs in turn.
pub spec fn renames_along(before: [Name], rows: [List<Name>]) -> Int {
  claim result >= 0

  next = rows.first() else return 0
  changed(before, next) + renames_along(next, rows[1..])
}

spec fn is_fairly_over(game: Game) -> Bool {
  game.is_over() and every report in game.reports {
    every name in report.signs { names.all.has(name) }
  }
}

// Returns the outlook once these days have been won.
pub fn after(plan: Village, reports: [Report]) -> Int {
  require reports.size <= plan.days.size
  require every day, report in reports { report.signs.size == plan.days[day].houses }

  // Some way of playing on ends the week with this many renames, and none ends it with fewer.
  spec used = reports.sum(report => report.renames)
  claim any rows: [List<Name>] {
    wins_the_rest(plan, reports.size, rows)
      and used + renames_along(signs_after(plan, reports), rows) == result
  }

  claim every rows: [List<Name>] {
    not wins_the_rest(plan, reports.size, rows)
      or used + renames_along(signs_after(plan, reports), rows) >= result
  }

  // No real game that begins with these days ever beats it, and a finished week's is its score.
  claim every ending: Game {
    if ending.village == plan and ending.reports.starts_with(reports) and is_fairly_over(ending) {
      ending.reports.sum(report => report.renames) >= result
    }
  } by {
    was_played_on(ending, reports.size)
  }

  claim if reports.size == plan.days.size { result == used }

  so_far = reports.sum(report => report.renames)
  so_far + fewest_renames(plan, reports.size, signs_after(plan, reports))
}

// The ways of playing on are the game's own. It accepts the signs that win its day, and counts
// their renames in the same way.
pub proof fn can_be_followed(game: Game, signs: [Name]) {
  require not game.is_over() and wins_day(game.village, game.reports.size, signs)
  claim signs.size == game.signs.size and post.is_certain(signs, game.day_plan().appetite)
  claim game.has_letters_for(signs.map(name => some(name)))
  claim if game.addresses() == signs {
    game.renames_today() == changed(signs_after(game.village, game.reports), signs)
  } by {
    counts_changes(game, signs)
  }
}

// Returns how much winning this day raised the outlook.
pub fn cost(plan: Village, reports: [Report], day: Int) -> Int {
  after(plan, reports[..day + 1]) - after(plan, reports[..day])
}

// Returns the cost of each day that's been won.
pub fn costs(plan: Village, reports: [Report]) -> List<Int> {
  claim result.size == reports.size
  claim every day, raised in result { raised == cost(plan, reports, day) }
  claim result.sum() == after(plan, reports) - after(plan, reports[..0])

  outlooks = List.filled_by(reports.size + 1, won => after(plan, reports[..won]))
  List.filled_by(reports.size, day => outlooks[day + 1] - outlooks[day])
}

fn fewest_renames(plan: Village, first_day: Int, morning: [Name]) -> Int {
  proved require 0 <= first_day <= plan.days.size and has_no_repeats(morning)
  proved require first_day == plan.days.size or morning.size <= plan.days[first_day].houses
  claim any rows: [List<Name>] {
    wins_the_rest(plan, first_day, rows) and renames_along(morning, rows) == result
  }

  claim every rows: [List<Name>] {
    not wins_the_rest(plan, first_day, rows) or renames_along(morning, rows) >= result
  }

  days = List.filled_by(plan.days.size - first_day, at => DayAhead.of(plan, first_day + at))
  for renames in 0..morning.size + 1 {
    // No way of playing on takes fewer.
    invariant every rows: [List<Name>] {
      not wins_the_rest(plan, first_day, rows) or renames_along(morning, rows) >= renames
    }

    if cross(Stretch { from: morning, days, to: none, renames }) is some(found) {
      proof can_be_played(plan, first_day, morning, found)
      return renames
    }

    prove every rows: [List<Name>] {
      if wins_the_rest(plan, first_day, rows) { renames_along(morning, rows) > renames }
    } by {
      losses_are_renames(morning, rows)
    }
  }

  panic("the village's answer wins the week, with one rename for each house")
}

// The days that are still to be won, made ready for many searches.
pub type DaysLeft { pub readonly plan: Village, pub readonly today: Int, days: List<DayAhead> }
  claim 0 <= @today < @plan.days.size and @today + @days.size == @plan.days.size
  claim every at, day in @days {
    day.pinned.is_empty() and day.houses == @plan.days[@today + at].houses
  }
  claim every at, day in @days {
    every signs: [Name] { day.is_won_by(signs) == wins_day(@plan, @today + at, signs) }
  }

pub fn DaysLeft.of(plan: Village, today: Int) -> DaysLeft {
  require 0 <= today < plan.days.size
  claim result.plan == plan and result.today == today

  days = List.filled_by(plan.days.size - today, at => DayAhead.of(plan, today + at))
  DaysLeft { plan, today, days }
}

// Whether these signs win the day, and the days after it can be won with at most this many renames.
pub spec fn leads_on(plan: Village, day: Int, signs: [Name], renames: Int) -> Bool {
  require 0 <= day < plan.days.size

  wins_day(plan, day, signs) and any rows: [List<Name>] {
    wins_the_rest(plan, day + 1, rows) and renames_along(signs, rows) <= renames
  }
}

// Whether each house that has a name in `pinned` has that one.
pub spec fn has_pins(signs: [Name], pinned: [Name?]) -> Bool {
  every house, pin in pinned { pin is none or signs.get(house) == pin }
}

// Gives the houses that aren't pinned names that lead on with at most this many renames.
pub fn DaysLeft.complete(self, pinned: [Name?], renames: Int) -> List<Name>? {
  require pinned.size == @plan.days[@today].houses
  claim if result is some(signs) {
    has_pins(signs, pinned) and leads_on(@plan, @today, signs, renames)
  }

  claim if result is none {
    every signs: [Name] {
      not (has_pins(signs, pinned) and leads_on(@plan, @today, signs, renames))
    }
  }

  from = pinned.filter_map(pin => pin)
  prove every signs: [Name] {
    if has_pins(signs, pinned) and wins_day(@plan, @today, signs) {
      has_no_repeats(from) and has_all(signs, from)
    }
  }

  days = [try @days[0].with_pins(from)] + @days[1..]
  week = Stretch { from, days, to: none, renames }
  proof is_crossed_if_led_on(self, week)

  // Most pins can't even win today, which is far quicker to find out.
  if cross(Stretch { ..week, days: days[0..1] }) is none {
    proof needs_each_day(week, 0)
    return none
  }

  rows = try cross(week)
  proof splits_off_pins(days[0], rows[0])
  signs = fill_gaps(pinned, rows[0].filter(name => not from.has(name)))
  proof leads_on_if_crossed(self, week, rows, signs)
  signs
}

fn fill_gaps(pinned: [Name?], fillers: [Name]) -> List<Name> {
  require pinned.filter_map(pin => pin).size + fillers.size == pinned.size
  claim has_pins(result, pinned)
  claim is_permutation(result, pinned.filter_map(pin => pin) + fillers)

  first = pinned.first() else return []
  if first is some(name) { return [name] + fill_gaps(pinned[1..], fillers) }
  [fillers[0]] + fill_gaps(pinned[1..], fillers[1..])
}

// The `pinned` names have to be up, and the options are for the other houses. `room` is a guess at
// how many ways there are to win the day. It only steers the search.
type DayAhead { houses: HouseCount, pinned: List<Name> = [], options: Options, room: F64 }
  claim @pinned.size <= @houses and has_no_repeats(@pinned)
  claim every name in @pinned { not @options.names.has(name) }

// The guess goes by how many names are left to choose from, as the answer's are hung one by one.
fn DayAhead.of(plan: Village, day: Int) -> DayAhead {
  require 0 <= day < plan.days.size
  claim result.pinned.is_empty() and result.houses == plan.days[day].houses
  claim every signs: [Name] { result.is_won_by(signs) == wins_day(plan, day, signs) }

  houses = plan.days[day].houses
  options = Options.on_day(plan, day)
  var left = copy options, room = 1.0
  for hung, name in plan.answer[..houses] {
    room *= F64(left.names.size) / F64(hung + 1)
    left = left.after(name)
  }

  DayAhead { houses, options, room }
}

// Anything from 20 to 500 made the slowest known hints about as quick.
const few_ways = 100

// Returns none if these names can't all be up together.
fn DayAhead.with_pins(self, pinned: [Name]) -> DayAhead? {
  require @pinned.is_empty() and pinned.size <= @houses
  claim if result is some(day) { day.pinned == pinned and @is_narrowed_to(day) }
  claim if result is none and has_no_repeats(pinned) {
    every signs: [Name] { not (@is_won_by(signs) and has_all(signs, pinned)) }
  }

  var day = copy self
  for at, name in pinned {
    invariant day.pinned == pinned[..at] and @is_narrowed_to(day)

    if not day.options.names.has(name) { return none }
    spec before = day
    day = DayAhead { ..day, pinned: pinned[..at + 1], options: day.options.after(name) }
    proof pins_one_more(before, name, day)
  }

  // The pins may leave so few ways to win that it's quickest to settle this day first.
  if count_ways(day.options, @houses - pinned.size, few_ways) < few_ways { day.room = 0.0 }
  day
}

// Counts the ways to choose this many of the options, but stops at the limit.
fn count_ways(options: Options, wanted: Int, limit: Int) -> Int {
  if wanted == 0 { return 1 }
  var ways = 0
  for at, name in options.names {
    if ways >= limit or at + wanted > options.names.size { break }
    ways += count_ways(options.after(name, skipped: at + 1), wanted - 1, limit - ways)
  }

  ways
}

// Days to be won with at most this many renames. `from` has the names that are up before them, and
// `to` those of the day after, unless they end the week.
data Stretch { from: [Name], days: [DayAhead], to: [Name]?, renames: Int }

fn is_gone(name: Name, later: [Name]?) -> Bool { later is some(signs) and not signs.has(name) }

fn gone(earlier: [Name], later: [Name]?) -> Int { earlier.count(name => is_gone(name, later)) }

// A name that's up in the middle of the stretch may have to be put up, and may have to come down.
fn Stretch.price(self, name: Name) -> Int { Int(not @from.has(name)) + Int(is_gone(name, @to)) }

// Settles the day that has the least room first, which splits the stretch in two.
fn cross(stretch: Stretch) -> Rows? {
  proved require has_no_repeats(stretch.from)
  claim if result is some(rows) { stretch.is_crossed_by(rows) }
  claim if result is none {
    every rows: [List<Name>] { not stretch.is_crossed_by(rows) }
  }

  days = stretch.days
  if days.is_empty() {
    return if gone(stretch.from, stretch.to) <= stretch.renames { Rows() } else { none }
  }

  var tightest = 0
  for at, day in days {
    if day.room <= days[tightest].room { tightest = at }
  }

  // If any other day is out of reach by itself, there's no need to try each way of winning this
  // one.
  for at in 0..days.size {
    if at != tightest and cross(Stretch { ..stretch, days: days[at..at + 1] }) is none {
      proof needs_each_day(stretch, at)
      return none
    }
  }

  // A new house's first name is put up for free.
  pinned = days[tightest].pinned
  allowance = stretch.renames
    + days[tightest].houses
    - stretch.from.size
    - pinned.sum(name => stretch.price(name))
  options = days[tightest].options.sorted_by(name => stretch.price(name))
  proof is_within_allowance(stretch, tightest, options, allowance)
  proof pins_can_be_completed(days[tightest], options)
  fill(stretch, tightest, pinned, options, allowance)
}

// Tries each way of adding to one day's chosen names, for prices that come to no more than the
// allowance. The options have the cheapest first.
fn fill(stretch: Stretch, day: Int, chosen: [Name], options: Options, allowance: Int) -> Rows? {
  proved require has_no_repeats(stretch.from) and 0 <= day < stretch.days.size
  proved require chosen.size <= stretch.days[day].houses
    and stretch.is_cheapest_first(options.names)
  proved require stretch.days[day].is_completed_by(chosen, options)
  claim if result is some(rows) { stretch.is_crossed_by(rows) }
  claim if result is none {
    every rows: [List<Name>] {
      every rest: [Name] {
        not stretch.is_open_to(rows, day, chosen, rest, options, allowance)
      }
    }
  }

  wanted = stretch.days[day].houses - chosen.size
  if wanted == 0 {
    prove options.allows([]) and chosen + [] == chosen
    return cross_by(stretch, day, chosen)
  }

  // Order doesn't matter, so each name is only tried with those that come after it.
  var at = 0
  while at + wanted <= options.names.size
      and options.names[at..at + wanted].sum(name => stretch.price(name)) <= allowance {
    // The names that are skipped from here on belong to no answer.
    invariant 0 <= at <= options.names.size
    invariant stretch.has_ruled_out(day, chosen, options, allowance, at)

    name = options.names[at]
    remaining = options.after(name, skipped: at + 1)
    proof stays_allowed(stretch.days[day], chosen, options, name, at + 1, remaining)
    rows = fill(stretch, day, chosen + [name], remaining, allowance - stretch.price(name))
    if rows is not none { return rows }
    proof rules_out_next(stretch, day, chosen, options, allowance, at, remaining)
    at += 1
  }

  proof nothing_is_left(stretch, day, chosen, options, allowance, at)
  none
}

// With one day's names settled, the days before it take as few renames as they can, and those after
// it get the rest.
fn cross_by(stretch: Stretch, day: Int, signs: [Name]) -> Rows? {
  proved require has_no_repeats(stretch.from) and 0 <= day < stretch.days.size
  proved require stretch.days[day].is_won_by(signs)
  claim if result is some(rows) { stretch.is_crossed_by(rows) }
  claim if result is none {
    every rows: [List<Name>] { not stretch.is_crossed_with(rows, day, signs) }
  }

  (days_before, days_after) = (stretch.days[..day], stretch.days[day + 1..])
  prove every rows: [List<Name>] {
    if stretch.is_crossed_with(rows, day, signs) { stretch.is_split_at(rows, day, signs) }
  } by {
    splits(stretch, rows, day, signs)
  }

  for used in gone(stretch.from, signs)..stretch.renames - gone(signs, stretch.to) + 1 {
    invariant every rows: [List<Name>] {
      not stretch.is_crossed_with(rows, day, signs)
        or losses(stretch.from, rows[..day], signs) >= used
    }

    if cross(Stretch { ..stretch, days: days_before, to: signs, renames: used }) is some(earlier) {
      renames = stretch.renames - used
      later = try cross(Stretch { ..stretch, from: signs, days: days_after, renames })
      proof joins(stretch, earlier, signs, later)
      return earlier + [signs] + later
    }
  }

  none
}
