// Why the search, with today's pins, finds only signs that lead on, and misses none.
part of days_left

// Whether the stretch is the days that are left, with today's pins as the names that are up.
spec fn DaysLeft.is_pinned_as(self, week: Stretch) -> Bool {
  week.to is none
    and week.days.size == @days.size
    and week.days[0].required == week.from
    and @days[0].is_narrowed_to(week.days[0])
    and every at in 1..@days.size { identical(week.days[at], @days[at]) }
}

// The search misses no signs that lead on.
proof fn is_crossed_if_led_on(left: DaysLeft, week: Stretch) {
  require left.is_pinned_as(week)
  claim every signs: [Name] {
    if has_all(signs, week.from) and leads_on(left.plan, left.today, signs, week.renames) {
      any rows: [List<Name>] { week.is_crossed_by(rows) }
    }
  } by {
    prove every later: [List<Name>] {
      if wins_the_rest(left.plan, left.today + 1, later)
          and renames_along(signs, later) <= week.renames {
        week.is_crossed_by([signs] + later)
      }
    } by {
      outlook.losses_are_renames(signs, later)
    }
  }
}

// What it finds leads on, whichever houses today's names are given to.
proof fn leads_on_if_crossed(left: DaysLeft, week: Stretch, rows: [List<Name>], signs: [Name]) {
  require left.is_pinned_as(week) and week.is_crossed_by(rows) and is_permutation(signs, rows[0])
  claim leads_on(left.plan, left.today, signs, week.renames)

  outlook.wins_in_any_order(left.plan, left.today, rows[0], signs)
  outlook.can_be_played(left.plan, left.today + 1, signs, rows[1..])
}

// The outlook after a day is the renames so far, and the fewest with which its signs lead on.
pub proof fn counts_what_is_left(plan: Village, reports: [Report], foreseen: Int) {
  spec day = reports.size - 1

  require 0 <= day < plan.days.size and wins_day(plan, day, reports[day].signs)
  require outlook.after(plan, reports) == foreseen

  spec left = foreseen - reports.sum(report => report.renames)
  claim left <= Int.max_value() and leads_on(plan, day, reports[day].signs, left)
  claim every renames: Int {
    not leads_on(plan, day, reports[day].signs, renames) or renames >= left
  }
}
