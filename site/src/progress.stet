// What's kept in the browser between visits, and what the map makes of it.
//
// There are two ways to have begun a village, and they differ on purpose:
//
// - It has been *played* once any move in it has been saved, even a hint or a sign that was then
//   put back. That keeps a village of the day on the map, so it must never stop being true.
// - Its week is *under way* while there's something to come back to (`Game.is_under_way`). That
//   only chooses the map's words, which go back to "Not started" when Monday's signs are put back.
import json { Json }
import time { Date }
import ./daily
import ./game { Game }
import ./saved_game { SavedGame }
import ./village { Village }

// Both maps are keyed by a village's id. `best_scores` has the fewest renames of a finished week.
pub data Progress {
  last_village: Text = "dampling",
  games: Map<Text, SavedGame> = Map(),
  best_scores: Map<Text, Int> = Map(),
}

Progress is Json

// No other village's game or score is touched.
spec fn keeps_others(before: Progress, after: Progress, id: Text) -> Bool {
  every other: Text {
    other == id
      or (after.games.get(other) == before.games.get(other)
        and after.best_scores.get(other) == before.best_scores.get(other))
  }
}

// A best score is only ever replaced by a finished week that took fewer renames.
spec fn keeps_best(before: Progress, after: Progress, game: Game) -> Bool {
  former = before.best_scores.get(game.village.id)
  is_record = game.is_over() and not (former is some(best) and best <= game.renames_so_far())
  after.best_scores.get(game.village.id)
    == if is_record { some(game.renames_so_far()) } else { former }
}

// This reads the id for itself, so that a slip in `village.date_in` would fail the proof.
spec fn is_daily(plan: Village) -> Bool {
  Date.parse(plan.id) is not none and plan.days.size == daily.day_count
}

pub fn Progress.save(edit self, game: Game) {
  claim keeps_others(old self, self, game.village.id)
  claim keeps_best(old self, self, game)

  // A village of the day can be opened again just while its week is unfinished, whatever its signs.
  claim if is_daily(game.village) and @unfinished_daily(game.village.id) returns found {
    (found is none) == game.is_over()
  }

  id = game.village.id
  @last_village = id
  @games[id] = SavedGame.of(game)
  if game.is_over() {
    score = game.renames_so_far()
    @best_scores[id] = min(score, @best_scores.get(id) else score)
  }
}

// Saves a move from one game to the next, or returns false if that's no longer the saved game.
pub fn Progress.save_move(edit self, from: Game, to: Game) -> Bool {
  claim result == ((old self).resume(from.village) == from)
  claim if not result { identical(self, old self) }
  claim keeps_others(old self, self, to.village.id)
  claim if result { keeps_best(old self, self, to) }
  claim if result
      and to != from
      and is_daily(to.village)
      and @unfinished_daily(to.village.id) returns found {
    (found is none) == to.is_over()
  }

  if @resume(from.village) != from { return false }

  // Starting an untouched week again is no move, so its village has still only been looked at.
  if to != from or @has_been_played(to.village.id) { @save(to) }
  true
}

fn Progress.has_been_played(self, id: Str) -> Bool { @games.has(id) }

pub fn Progress.resume(self, plan: Village) -> Game {
  if @games.get(plan.id) is some(saved) { saved.replay(plan) } else { Game(plan) }
}

// Returns the village of the day that has this id, if it's been played and isn't finished.
pub fn Progress.unfinished_daily(self, id: Str) -> Village? {
  date = try village.date_in(id)
  is_unfinished = @has_been_played(id) and @games[id].days.size < daily.day_count
  if is_unfinished { daily.village_for(date) } else { none }
}

// Returns the unfinished villages of every other date, with the latest first.
pub fn Progress.left_over(self, todays_date: Date) -> List<Village> {
  claim every id, _ in @games {
    if @unfinished_daily(id) is some(plan) and plan.date() != todays_date { result.has(plan) }
  }

  @games.keys()
    .sorted()
    .reversed()
    .filter_map(id => @unfinished_daily(id))
    .filter(plan => plan.date() != todays_date)
}

// How far the player has got in a village.
pub type Standing = not_started | on_day(Int) | best(Int)

// Returns these villages and then the left-over ones, each with its standing. A left-over village
// is only there to be finished, so it always has its day, even if its week isn't under way.
pub fn Progress.standings(
  self,
  villages: [Village],
  todays_date: Date,
) -> List<(Village, Standing)> {
  villages.map(plan => (plan, @standing(plan)))
    + @left_over(todays_date).map(plan => (plan, Standing.on_day(@resume(plan).day())))
}

fn Progress.standing(self, plan: Village) -> Standing {
  game = @resume(plan)
  if game.is_under_way() { return :on_day(game.day()) }
  if @best_scores.get(plan.id) is some(score) { :best(score) } else { :not_started }
}
