// Why the names that come down in the search are just the renames of a real week.
part of outlook

proof fn changes_split(before: [Name], signs: [Name]) {
  require 0 < before.size <= signs.size
  claim changed(before, signs) == Int(before[0] != signs[0]) + changed(before[1..], signs[1..])

  if before.size > 1 { changes_split(before[..before.size - 1], signs) }
}

// Each name that comes down is a rename, whichever houses the others are on.
pub proof fn losses_are_renames(from: [Name], rows: [List<Name>]) {
  claim losses(from, rows, none) <= renames_along(from, rows)

  if rows.size > 0 { losses_are_renames(rows[0], rows[1..]) }
}

// Puts the names in order, so that each one that stays up stays on its house.
spec fn arranged(before: [Name], signs: [Name]) -> [Name] {
  require before.size <= signs.size
  claim is_permutation(result, signs)

  name = before.first() else return signs
  if signs.find(name) is some(at) { return [name] + arranged(before[1..], signs.without(at)) }
  rest = arranged(before[1..], signs)
  [rest[rest.size - 1]] + rest[..rest.size - 1]
}

proof fn arranging_saves(before: [Name], signs: [Name]) {
  require before.size <= signs.size and has_no_repeats(before)
  claim changed(before, arranged(before, signs)) <= lost(before, signs)

  if before.size > 0 {
    changes_split(before, arranged(before, signs))
    if signs.find(before[0]) is some(at) {
      arranging_saves(before[1..], signs.without(at))
    } else {
      arranging_saves(before[1..], signs)
    }
  }
}

// The names that the search finds can be given to houses, so that no others are renamed.
pub proof fn can_be_played(plan: Village, first_day: Int, from: [Name], found: [List<Name>]) {
  require first_day >= 0 and wins_the_rest(plan, first_day, found) and has_no_repeats(from)
  require found.is_empty() or from.size <= found[0].size
  claim any rows: [List<Name>] {
    wins_the_rest(plan, first_day, rows) and renames_along(from, rows) <= losses(from, found, none)
  }

  if found.size > 0 {
    signs = arranged(from, found[0])
    arranging_saves(from, found[0])
    wins_in_any_order(plan, first_day, found[0], signs)
    can_be_played(plan, first_day + 1, signs, found[1..])
    prove losses(signs, found[1..], none) == losses(found[0], found[1..], none)
    prove every rest: [List<Name>] {
      if wins_the_rest(plan, first_day + 1, rest) {
        wins_the_rest(plan, first_day, [signs] + rest)
          and renames_along(from, [signs] + rest)
            == changed(from, signs) + renames_along(signs, rest)
      }
    }
  }
}

pub proof fn wins_in_any_order(plan: Village, day: Int, signs: [Name], shuffled: [Name]) {
  require 0 <= day < plan.days.size
    and wins_day(plan, day, signs)
    and is_permutation(shuffled, signs)
  claim wins_day(plan, day, shuffled) and has_no_repeats(shuffled)
}

// From any of its mornings, a finished week is one of the ways of playing on.
proof fn was_played_on(game: Game, days_won: Int) {
  require is_fairly_over(game) and 0 <= days_won <= game.reports.size
  decreases game.reports.size - days_won

  spec rows = game.reports[days_won..].map(report => report.signs)
  claim wins_the_rest(game.village, days_won, rows)
  claim renames_along(signs_after(game.village, game.reports[..days_won]), rows)
    == game.reports[days_won..].sum(report => report.renames)

  if days_won < game.reports.size {
    was_played_on(game, days_won + 1)
    prove wins_day(game.village, days_won, game.reports[days_won].signs)
    prove rows[1..] == game.reports[days_won + 1..].map(report => report.signs)
  }
}
