// The fewest renames that a week can still end with, and what each day's names have cost.
//
// A name that stays up may as well stay on its house, so the search only asks which names are up on
// each day. A rename is then a name that's up on one day and gone on the next.
import ./game { Report, changed, signs_after }
import ./names { Name }
import ./solver { Options, wins }
import ./village { Village }

// The signs that are up at the end of each of a run of days.
type Rows = List<List<Name>>

// Whether these signs win each of the village's days, from the given one to the last.
pub spec fn wins_the_rest(plan: Village, first_day: Int, rows: [List<Name>]) -> Bool {
  require first_day >= 0

  first_day + rows.size == plan.days.size
    and every at, signs in rows { wins(plan, first_day + at, signs) }
}

// Counts the renames that it takes to put up each row of signs in turn.
pub spec fn renames_along(before: [Name], rows: [List<Name>]) -> Int {
  next = rows.first() else return 0
  changed(before, next) + renames_along(next, rows[1..])
}

// Returns the outlook once these days have been won.
pub fn after(plan: Village, reports: [Report]) -> Int {
  so_far = reports.sum(report => report.renames)
  so_far + fewest_renames(plan, reports.size, signs_after(plan, reports))
}

// Returns how much winning this day raised the outlook.
pub fn cost(plan: Village, reports: [Report], day: Int) -> Int {
  after(plan, reports[..day + 1]) - after(plan, reports[..day])
}

// Returns the cost of each day that's been won.
pub fn costs(plan: Village, reports: [Report]) -> List<Int> {
  outlooks = List.filled_by(reports.size + 1, won => after(plan, reports[..won]))
  List.filled_by(reports.size, day => outlooks[day + 1] - outlooks[day])
}

fn fewest_renames(plan: Village, first_day: Int, morning: [Name]) -> Int {
  days = List.filled_by(plan.days.size - first_day, at => DayAhead.of(plan, first_day + at))
  for renames in 0..morning.size + 1 {
    if cross(Stretch { from: morning, days, to: none, renames }) is not none { return renames }
  }

  panic("the village's answer wins the week, with one rename for each house")
}

// `room` is a guess at how many ways there are to win the day. It only steers the search.
data DayAhead { houses: Int, options: Options, room: F64 }

// The guess goes by how many names are left to choose from, as the answer's are hung one by one.
fn DayAhead.of(plan: Village, day: Int) -> DayAhead {
  houses = plan.days[day].houses
  options = Options.on_day(plan, day)
  var left = copy options, room = 1.0
  for hung, name in plan.answer[..houses] {
    room *= F64(left.names.size) / F64(hung + 1)
    left = left.after(name)
  }

  DayAhead { houses, options, room }
}

// Days to be won with at most this many renames. `from` has the names that are up before them, and
// `to` those of the day after, unless they end the week.
data Stretch { from: [Name], days: [DayAhead], to: [Name]?, renames: Int }

fn is_gone(name: Name, later: [Name]?) -> Bool { later is some(signs) and not signs.has(name) }

fn gone(earlier: [Name], later: [Name]?) -> Int { earlier.count(name => is_gone(name, later)) }

// A name that's up in the middle of the stretch may have to be put up, and may have to come down.
fn Stretch.price(self, name: Name) -> Int { Int(not @from.has(name)) + Int(is_gone(name, @to)) }

// Settles the day that has the least room first, which splits the stretch in two.
fn cross(stretch: Stretch) -> Rows? {
  days = stretch.days
  if days.is_empty() {
    return if gone(stretch.from, stretch.to) <= stretch.renames { Rows() } else { none }
  }

  var tightest = 0
  for at, day in days {
    if day.room <= days[tightest].room { tightest = at }
  }

  // If any other day is out of reach by itself, there's no need to try each way of winning this
  // one.
  for at in 0..days.size {
    if at != tightest and cross(Stretch { ..stretch, days: days[at..at + 1] }) is none {
      return none
    }
  }

  // A new house's first name is put up for free.
  allowance = stretch.renames + days[tightest].houses - stretch.from.size
  options = days[tightest].options.sorted_by(name => stretch.price(name))
  fill(stretch, tightest, [], options, allowance)
}

// Tries each way of adding to one day's chosen names, for prices that come to no more than the
// allowance. The options have the cheapest first.
fn fill(stretch: Stretch, day: Int, chosen: [Name], options: Options, allowance: Int) -> Rows? {
  wanted = stretch.days[day].houses - chosen.size
  if wanted == 0 { return cross_by(stretch, day, chosen) }

  // Order doesn't matter, so each name is only tried with those that come after it.
  for at in 0..options.names.size - wanted + 1 {
    if options.names[at..at + wanted].sum(name => stretch.price(name)) > allowance { return none }
    name = options.names[at]
    remaining = options.after(name, skipped: at + 1)
    rows = fill(stretch, day, chosen + [name], remaining, allowance - stretch.price(name))
    if rows is not none { return rows }
  }

  none
}

// With one day's names settled, the days before it take as few renames as they can, and those after
// it get the rest.
fn cross_by(stretch: Stretch, day: Int, signs: [Name]) -> Rows? {
  for used in gone(stretch.from, signs)..stretch.renames - gone(signs, stretch.to) + 1 {
    before = Stretch { ..stretch, days: stretch.days[..day], to: signs, renames: used }
    if cross(before) is some(earlier) {
      (days, renames) = (stretch.days[day + 1..], stretch.renames - used)
      later = try cross(Stretch { ..stretch, from: signs, days, renames })
      return earlier + [signs] + later
    }
  }

  none
}
