// The fewest renames that a week can still end with, and what each day's names have cost.
import ./game { Game, Report, changed, counts_changes, signs_after }
import ./names { Name }
import ./post
import ./search { Stretch, has_no_repeats, losses, lost }
import ./solver { wins_day }
import ./village { Village }

part proofs/outlook

// Whether these signs win each of the village's days, from the given one to the last.
pub spec fn wins_the_rest(plan: Village, first_day: Int, rows: [List<Name>]) -> Bool {
  require first_day >= 0

  first_day + rows.size == plan.days.size
    and every at, signs in rows { wins_day(plan, first_day + at, signs) }
}

// Counts the renames that it takes to put up each row of signs in turn.
pub spec fn renames_along(before: [Name], rows: [List<Name>]) -> Int {
  claim result >= 0

  next = rows.first() else return 0
  changed(before, next) + renames_along(next, rows[1..])
}

spec fn is_fairly_over(game: Game) -> Bool {
  game.is_over() and every report in game.reports {
    every name in report.signs { names.all.has(name) }
  }
}

// Returns the outlook once these days have been won.
pub fn after(plan: Village, reports: [Report]) -> Int {
  require reports.size <= plan.days.size
  require every day, report in reports { report.signs.size == plan.days[day].houses }

  // Some way of playing on ends the week with this many renames, and none ends it with fewer.
  spec used = reports.sum(report => report.renames)
  claim any rows: [List<Name>] {
    wins_the_rest(plan, reports.size, rows)
      and used + renames_along(signs_after(plan, reports), rows) == result
  }

  claim every rows: [List<Name>] {
    not wins_the_rest(plan, reports.size, rows)
      or used + renames_along(signs_after(plan, reports), rows) >= result
  }

  // No real game that begins with these days ever beats it, and a finished week's is its score.
  claim every ending: Game {
    if ending.village == plan and ending.reports.starts_with(reports) and is_fairly_over(ending) {
      ending.reports.sum(report => report.renames) >= result
    }
  } by {
    was_played_on(ending, reports.size)
  }

  claim if reports.size == plan.days.size { result == used }

  so_far = reports.sum(report => report.renames)
  so_far + fewest_renames(plan, reports.size, signs_after(plan, reports))
}

// The ways of playing on are the game's own. It accepts the signs that win its day, and counts
// their renames in the same way.
pub proof fn can_be_followed(game: Game, signs: [Name]) {
  require not game.is_over() and wins_day(game.village, game.reports.size, signs)
  claim signs.size == game.signs.size and post.is_certain(signs, game.day_plan().appetite)
  claim game.has_letters_for(signs.map(name => some(name)))
  claim if game.addresses() == signs {
    game.renames_today() == changed(signs_after(game.village, game.reports), signs)
  } by {
    counts_changes(game, signs)
  }
}

// Returns how much winning this day raised the outlook.
pub fn cost(plan: Village, reports: [Report], day: Int) -> Int {
  after(plan, reports[..day + 1]) - after(plan, reports[..day])
}

// Returns the cost of each day that's been won.
pub fn costs(plan: Village, reports: [Report]) -> List<Int> {
  claim result.size == reports.size
  claim every day, raised in result { raised == cost(plan, reports, day) }
  claim result.sum() == after(plan, reports) - after(plan, reports[..0])

  outlooks = List.filled_by(reports.size + 1, won => after(plan, reports[..won]))
  List.filled_by(reports.size, day => outlooks[day + 1] - outlooks[day])
}

fn fewest_renames(plan: Village, first_day: Int, morning: [Name]) -> Int {
  proved require 0 <= first_day <= plan.days.size and has_no_repeats(morning)
  proved require first_day == plan.days.size or morning.size <= plan.days[first_day].houses
  claim any rows: [List<Name>] {
    wins_the_rest(plan, first_day, rows) and renames_along(morning, rows) == result
  }

  claim every rows: [List<Name>] {
    not wins_the_rest(plan, first_day, rows) or renames_along(morning, rows) >= result
  }

  days = search.days_from(plan, first_day)
  for renames in 0..morning.size + 1 {
    // No way of playing on takes fewer.
    invariant every rows: [List<Name>] {
      not wins_the_rest(plan, first_day, rows) or renames_along(morning, rows) >= renames
    }

    if search.cross(Stretch { from: morning, days, to: none, renames }) is some(found) {
      proof can_be_played(plan, first_day, morning, found)
      return renames
    }

    prove every rows: [List<Name>] {
      if wins_the_rest(plan, first_day, rows) { renames_along(morning, rows) > renames }
    } by {
      losses_are_renames(morning, rows)
    }
  }

  panic("the village's answer wins the week, with one rename for each house")
}
