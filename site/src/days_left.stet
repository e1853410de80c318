// Finds signs for today that keep some names on their houses, and let the rest of the week be won
// with few renames. Each hint asks that many times.
import ./game { Report }
import ./names { Name }
import ./outlook { renames_along, wins_the_rest }
import ./search { DayAhead, Stretch, has_all, has_no_repeats }
import ./solver { wins_day }
import ./village { Village }

part proofs/days_left

// The days that are still to be won, made ready for many searches.
pub type DaysLeft { pub readonly plan: Village, pub readonly today: Int, days: List<DayAhead> }
  claim 0 <= @today < @plan.days.size and @today + @days.size == @plan.days.size
  claim every at, day in @days {
    day.required.is_empty() and day.houses == @plan.days[@today + at].houses
  }
  claim every at, day in @days {
    every signs: [Name] { day.is_won_by(signs) == wins_day(@plan, @today + at, signs) }
  }

pub fn DaysLeft.of(plan: Village, today: Int) -> DaysLeft {
  require 0 <= today < plan.days.size
  claim result.plan == plan and result.today == today

  DaysLeft { plan, today, days: search.days_from(plan, today) }
}

// Whether these signs win the day, and the days after it can be won with at most this many renames.
pub spec fn leads_on(plan: Village, day: Int, signs: [Name], renames: Int) -> Bool {
  require 0 <= day < plan.days.size

  wins_day(plan, day, signs) and any rows: [List<Name>] {
    wins_the_rest(plan, day + 1, rows) and renames_along(signs, rows) <= renames
  }
}

// Whether each house that has a name in `pinned` has that one.
pub spec fn has_pins(signs: [Name], pinned: [Name?]) -> Bool {
  every house, pin in pinned { pin is none or signs.get(house) == pin }
}

// `pinned` has an entry for each house. Those that have a name there keep it, and the others are
// given names that lead on with at most this many renames.
pub fn DaysLeft.complete(self, pinned: [Name?], renames: Int) -> List<Name>? {
  require pinned.size == @plan.days[@today].houses
  claim if result is some(signs) {
    has_pins(signs, pinned) and leads_on(@plan, @today, signs, renames)
  }

  claim if result is none {
    every signs: [Name] {
      not (has_pins(signs, pinned) and leads_on(@plan, @today, signs, renames))
    }
  }

  // The search doesn't know of houses, so it's only told that these names have to be up today.
  from = pinned.filter_map(pin => pin)
  prove every signs: [Name] {
    if has_pins(signs, pinned) and wins_day(@plan, @today, signs) {
      has_no_repeats(from) and has_all(signs, from)
    }
  }

  days = [try @days[0].requiring(from)] + @days[1..]
  week = Stretch { from, days, to: none, renames }
  proof is_crossed_if_led_on(self, week)

  // Most pins can't even win today, which is far quicker to find out.
  if search.cross(Stretch { ..week, days: days[0..1] }) is none {
    proof search.needs_each_day(week, 0)
    return none
  }

  rows = try search.cross(week)
  proof search.splits_off_required(days[0], rows[0])
  signs = fill_gaps(pinned, rows[0].filter(name => not from.has(name)))
  proof leads_on_if_crossed(self, week, rows, signs)
  signs
}

// Gives the fillers, in order, to the houses that aren't pinned.
fn fill_gaps(pinned: [Name?], fillers: [Name]) -> List<Name> {
  require pinned.filter_map(pin => pin).size + fillers.size == pinned.size
  claim has_pins(result, pinned)
  claim is_permutation(result, pinned.filter_map(pin => pin) + fillers)

  first = pinned.first() else return []
  if first is some(name) { return [name] + fill_gaps(pinned[1..], fillers) }
  [fillers[0]] + fill_gaps(pinned[1..], fillers[1..])
}
