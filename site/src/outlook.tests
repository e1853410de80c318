import time { Date }
import ./county
import ./daily
import ./fixtures { VillageNumber, daily_village, follow_hints, golden_week, muddle, played }
import ./game { Game }
import ./slow_model { each_small_village, slow_fewest, ways_to_win }

fn outlook_of(game: Game) -> Int { after(game.village, game.reports) }

test "Mondays that all earn gold can leave different outlooks" {
  (monday, outlook) =
    each(("HEDGE EAGLE SEEDS", 1), ("HEDGE ALGAE SEEDS", 2), ("HEDGE LADLE LEASE", 3))
  game = played(county.villages[0], [monday])
  expect game.reports[0].renames == 1 and game.reports[0].is_gold()
  expect outlook_of(game) == outlook and cost(game.village, game.reports, 0) == outlook - 1
}

test "the other villages have the outlooks that the owner worked out" {
  [_, slithering, drizzle, munching] = county.villages else panic("there are four villages")
  expect county.villages.map(plan => after(plan, [])) == [1, 2, 3, 2]
  expect outlook_of(played(drizzle, ["CRANE AGATE GRATE EAGER TENET"])) == 5
  expect outlook_of(played(munching, ["TARTS SHARE SPORT"])) == 3
  days = ["ASTER SPARE START ERASE", "ASTER SPARE PRESS ERASE SPRAT"]
  expect outlook_of(played(slithering, days[..1])) == 3
  expect outlook_of(played(slithering, days)) == 4
}

test "a day's cost falls on the day of the choice, and not on the day of the rename" {
  game = golden_week()
  expect game.reports.map(report => report.renames) == [1, 0, 0, 0, 2]
  expect costs(game.village, game.reports) == [0, 0, 1, 1, 0]
}

test "the search agrees with trying every way to play on, from every morning of a small village" {
  set_time_limit(120s)
  plan = each_small_village()
  week = ways_to_win(plan)
  for day in 1..5 {
    for way in week[day - 1] {
      expect fewest_renames(plan, day, way.signs) == way.renames_left
    }
  }

  expect after(plan, []) == slow_fewest(plan.old_signs, week[0])
}

// Plays the rest of the week with the search's own names, leaving each that stays on its house.
fn play_on(edit game: Game) {
  (plan, first_day) = (copy game.village, game.reports.size)
  from = game.morning.filter_map(sign => sign)
  days = search.days_from(plan, first_day)
  renames = fewest_renames(plan, first_day, from)
  rows = search.cross(Stretch { from, days, to: none, renames }) else panic("it found these before")
  for row in rows {
    var fresh = row.filter(name => not game.morning.has(name))
    signs = game.morning.map(sign => if sign is some(name) and row.has(name) {
      sign
    } else {
      fresh.pop()
    })

    expect game.hang(signs) and game.finish_day(0)
  }
}

fn expect_exact(plan: Village, moves: [(u8, u8)], days_won: Int) {
  var game = Game(plan)
  while not game.is_over() and game.reports.size < days_won {
    // A muddle that wins the day stands, even if it's over par.
    muddle(edit game, moves)
    if not game.finish_day(0) { follow_hints(edit game) }
  }

  promised = outlook_of(game)
  play_on(edit game)
  expect game.is_over() and game.renames_so_far() == promised

  each_cost = costs(plan, game.reports)
  expect each_cost.all(it => it >= 0) and each_cost.sum() == promised - plan.perfect_score()
}

type DaysWon = Int where 0 <= it <= 7

test "after any start, the game can be played on to end with just the outlook" (
  number: VillageNumber,
  moves: [(u8, u8); 4],
  days_won: DaysWon,
) {
  set_time_limit(240s)
  expect_exact(county.villages[number], moves, days_won)
}

test "so can the village of any date" (date: Date, moves: [(u8, u8); 4], days_won: DaysWon) {
  set_time_limit(240s)
  expect_exact(daily.village_for(date), moves, days_won)
}

// A search for slow mornings, over 2,000 dates, found these.
test "the hardest mornings that are known have their outlook" {
  set_time_limit(60s)
  (plan, day, morning, renames) = each(
    (daily_village("2027-10-22"), 1, "OCHRE STOUT HUTCH SHOOT", 2),
    (daily_village("2027-09-13"), 2, "CLEAT STYLE SHEET CYCLE CHASE", 4),
    (county.villages[2], 3, "TEACH ARENA TENET RACER GRATE GREET CONCH", 5),
  )

  expect fewest_renames(plan, day, names.listed(morning)) == renames
}
