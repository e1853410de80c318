import random { Rng }
import ./county
import ./fixtures {
  VillageNumber, daily_village, follow_hints, follow_to_the_end, golden_week, hamlet, muddle,
  on_day, played, signs_of, with_signs,
}
import ./post
import ./slow_model { Way, each_small_village, ways_to_win }
import ./solver { Puzzle }

// Runs the hints' search with no care for the later days.
pub fn win_with(game: Game, renames: Int, pinned: [Name?]) -> List<Name>? {
  days = DaysLeft.of(game.village, game.day())
  Aim { days, morning: game.morning, par: renames, later: pinned.size }.meet(pinned, 0, renames)
}

test "a pinned name stays where it is, and counts as a rename" {
  game = Game(hamlet())
  expect win_with(game, 1, signs_of("ROBIN - OTTER")) == names.listed("ROBIN LEDGE OTTER")
  expect win_with(game, 0, signs_of("ROBIN - OTTER")) is none
  expect win_with(game, 2, signs_of("HEDGE LEDGE -")) is none
}

test "a hint builds on the player's own good names" {
  var game = Game(hamlet())
  expect game.hang(signs_of("ROBIN LEDGE -"))
  expect next(game, 1) is :hang(2, _)
  expect game.hang(signs_of("ROBIN LEDGE OTTER"))
  expect next(game, 1) == :send
}

test "a hint puts back a name that didn't need to change" {
  var game = Game(hamlet())
  expect game.hang(signs_of("ROBIN HEDGE OTTER"))
  expect next(game, 1) == :hang(1, names.listed("LEDGE")[0])
}

test "a sign is only taken down for letters that another house is short of" {
  var game = Game(county.villages[0])
  expect game.hang(signs_of("SEALS HEDGE LADLE")) and game.finish_day(2)

  // Going back to the morning's names takes ALGAE's and HEDGE's letters, and none of SEDGE's.
  expect game.hang(signs_of("SEDGE ALGAE HEDGE DALES"))
  expect next(game, 0) is :take_down(1 | 2)
}

test "following hints alone makes a perfect week" {
  (number, score) = each((0, 1), (1, 2), (2, 3), (3, 2))
  var game = Game(county.villages[number])
  follow_to_the_end(edit game)
  expect game.renames_so_far() == score
  expect outlook.costs(game.village, game.reports).all(cost => cost == 0)
}

test "after a costly Monday, following hints costs nothing more" {
  var game = played(county.villages[0], ["HEDGE LADLE LEASE"])
  follow_to_the_end(edit game)
  expect game.renames_so_far() == 3 and outlook.costs(game.village, game.reports) == [2, 0, 0, 0, 0]
}

fn hint_for(game: Game, words: Str) -> Hint { next(with_signs(game, words), Puzzle.of(game).par()) }

fn offers(hint: Hint, house: Int, words: Str) -> Bool {
  names.listed(words).any(name => hint == :hang(house, name))
}

test "a hint picks the name that costs least" {
  expect offers(hint_for(Game(county.villages[0]), "ALGAE LEDGE -"), 2, "SEEDS")
}

test "of two names that only cost something together, the earlier house keeps its own" {
  monday = Game(county.villages[0])
  expect offers(hint_for(monday, "HEDGE EAGLE EASEL"), 2, "DALES GALES GLADE SEALS SEEDS")
  expect hint_for(monday, "HEDGE EASEL GLADE") == :send
}

test "a day that's gone back to for its cost gets a hint" {
  var game = golden_week(3)
  expect game.go_back(2) and offers(next(game, 0), 4, "DALES GALES SALAD SALSA")
}

test "she doesn't say to send signs that are over par, even if they cost nothing" {
  early = "STARE RESET PASTA ASTER"
  game = played(county.villages[1], [early])
  expect game.reports[0].renames > game.reports[0].par
  expect outlook.costs(game.village, game.reports) == [0]
  expect hint_for(Game(game.village), early) != :send
}

test "on a morning when every win at par has a cost, she still wins at par" {
  var game = played(county.villages[3], ["SHORE ASTER STEER"])
  fourth_names = game.spare_for(3)
    .choices()
    .filter(name => post.is_certain(game.reports[0].signs + [name], game.day_plan().appetite))
  costs = fourth_names.map(name => {
    tried = played(game.village, ["SHORE ASTER STEER", "SHORE ASTER STEER {name.text()}"])
    outlook.cost(tried.village, tried.reports, 1)
  })

  follow_hints(edit game)
  expect costs.min() == 1 and outlook.cost(game.village, game.reports, 1) == 1
}

test "hints win every day at par, whatever muddle the signs are in" (
  number: VillageNumber,
  moves: [(u8, u8); 4],
) {
  var game = Game(county.villages[number])
  while not game.is_over() {
    muddle(edit game, moves)
    follow_hints(edit game)
  }
}

// Returns each way of giving these names to the houses, with any old name on the house that had it.
fn arrangements(morning: [Name?], signs: [Name], so_far: [Name] = []) -> List<List<Name>> {
  former = morning.get(so_far.size) else return [so_far]
  fitting = if former is some(name) and signs.has(name) {
    [name]
  } else {
    signs.filter(it => not morning.has(it) and not so_far.has(it))
  }

  fitting.flat_map(name => arrangements(morning, signs, so_far: so_far + [name]))
}

// Lists all the signs that she may steer toward, from every way to win the day.
fn slow_goals(game: Game, ways: [Way]) -> List<List<Name>> {
  old_names = game.morning.filter_map(sign => sign)
  scores = ways.map(way => (old_names.count(name => not way.signs.has(name)), way.renames_left))
  best = scores.min()
  var goals = List<List<Name>>()
  for at, way in ways {
    if scores[at] == best { goals.append(arrangements(game.morning, way.signs)) }
  }

  for house, sign in game.signs {
    if sign != game.morning[house] and goals.any(goal => goal[house] == sign) {
      goals.retain(goal => goal[house] == sign)
    }
  }

  goals
}

fn hang_any_win(edit game: Game, ways: [Way], edit rng: Rng) {
  orders = arrangements(game.morning, ways[rng.below(ways.size)].signs)
  expect game.hang(orders[rng.below(orders.size)].map(name => some(name)))
}

fn expect_slow_goal(game: Game, ways: [Way]) {
  (par, goals) = (Puzzle.of(game).par(), slow_goals(game, ways))
  expect goals.has(best_win(game, par))
  expect (next(game, par) == :send) == goals.any(goal => game.addresses() == goal)
}

test "hints agree with trying every way to play on, in random weeks of a small village" {
  set_time_limit(120s)
  plan = each_small_village()
  week = ways_to_win(plan)
  var rng = random.new(1)
  for _ in 0..40 {
    var game = Game(plan)
    for ways in week {
      expect_slow_goal(game, ways)
      hang_any_win(edit game, ways, edit rng)
      expect_slow_goal(game, ways)

      var muddled = copy game
      muddle(edit muddled, List.filled_by(3, _ => (u8(rng.below(256)), u8(rng.below(256)))))
      expect_slow_goal(muddled, ways)
      follow_hints(edit muddled)
      expect game.finish_day(0)
    }
  }
}

// A search for slow hints found these mornings. The first is the slowest, and the others were.
test "the hardest mornings that are known are won by hints" {
  set_time_limit(60s)
  (plan, day, morning) = each(
    (county.villages[2], 2, "GRATE RACER TEACH ARENA GREET TENET"),
    (county.villages[2], 2, "THREE RACER AGATE TENET EGRET ARENA"),
    (county.villages[2], 3, "THREE ARENA ORGAN RANGE GRATE ETHER TENET"),
    (county.villages[2], 3, "RANCH TAROT THREE EGRET GRANT REACT TENET"),
    (county.villages[3], 2, "HEART SHARE SPORT THREE"),
    (county.villages[3], 4, "SHORE ROSES TAPER ATOLL PASTE TOOTH"),
    (daily_village("2028-02-20"), 2, "WEIRD DRESS TIDES TWEET REEDS"),
  )

  var game = on_day(plan, day - 1)
  expect game.hang(signs_of(morning)) and game.finish_day(0)
  follow_hints(edit game)
  expect game.reports.size == day + 1
}
