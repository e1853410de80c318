// The villages and games that tests start from, and ways to play them without the page.
import clock { FakeClock }
import time { Date }
import ./county
import ./daily
import ./game { Game }
import ./hints
import ./letter_box { letters_of }
import ./names { Name }
import ./solver { Puzzle }
import ./village { Day, Village }

// Reads a row of signs, where "-" is a house that has none.
pub fn signs_of(words: Str) -> List<Name?> { words.words().list().map(word => names.find(word)) }

pub fn sign_texts(game: Game) -> List<Text> { game.signs.map(sign => sign?.text() else "") }

pub fn date_of(text: Str) -> Date { Date.parse(text) else panic("that's a date") }

pub fn daily_village(date: Str) -> Village { daily.village_for(date_of(date)) }

// It's 09:00 UTC on 2027-01-09, whose village is Middle Sogworth.
pub fn ninth_of_january() -> FakeClock { FakeClock { ms: 1_799_485_200_000 } }

// A position in county.villages.
pub type VillageNumber = Int where 0 <= it < 4

// A village that's small enough to work out by hand.
pub fn hamlet() -> Village {
  Village {
    id: "hamlet",
    title: "Hamlet",
    old_signs: names.listed("HEDGE LEDGE"),
    days: [
      Day { houses: 3, appetite: 1, letters: letters_of("HEDGELEDGEOTTERROBINO") },
      Day { houses: 4, appetite: 2, letters: letters_of("APPLE") },
    ],
    answer: names.listed("HEDGE ROBIN OTTER APPLE"),
  }
}

// Plays the hamlet's two days at par 1 and par 0, ending with its answer.
pub fn finished_hamlet(monday: Str, plan: Village = hamlet()) -> Game {
  var game = Game(plan)
  expect game.hang(signs_of(monday)) and game.finish_day(1)
  expect game.hang(signs_of("HEDGE ROBIN OTTER APPLE")) and game.finish_day(0)
  game
}

// Wins a day with each row of names, at its true par.
pub fn played(plan: Village, days: [Str]) -> Game {
  var game = Game(plan)
  for words in days {
    expect game.hang(signs_of(words)) and game.finish_day(Puzzle.of(game).par())
  }

  game
}

// Five gold stamps in Little Dampling, for two renames more than a perfect week.
pub fn golden_week(days_won: Int = 5) -> Game {
  week = [
    "HEDGE EAGLE SEEDS", "HEDGE EAGLE SEEDS GLADE", "HEDGE EAGLE SEEDS GLADE EASEL",
    "HEDGE EAGLE SEEDS GLADE EASEL LARGE", "HEDGE ALDER SEEDS GLADE EASEL SALSA",
  ]

  played(county.villages[0], week[..days_won])
}

pub fn dampling_on_tuesday() -> Game { played(county.villages[0], ["GEESE LEDGE SALAD"]) }

pub fn with_signs(take game: Game, words: Str) -> Game {
  expect game.hang(signs_of(words))
  game
}

// Hangs the village's answer, which wins any day.
pub fn with_answer(take game: Game) -> Game {
  expect game.hang(village.hung(game.village.answer, game.signs.size))
  game
}

// Wins the days before this one with the village's answer.
pub fn on_day(plan: Village, day: Int) -> Game {
  var game = Game(plan)
  for _ in 0..day {
    game = with_answer(game)
    expect game.finish_day(0)
  }

  game
}

pub fn finished_week(plan: Village) -> Game { on_day(plan, plan.days.size) }

// Returns Chipping Drizzle on Sunday morning, when it has ten houses and three snails.
pub fn largest_village() -> Game { on_day(county.villages[2], 6) }

pub fn bare_largest_village() -> Game { with_signs(largest_village(), "- - - - - - - - - -") }

// The first six names all end in ER, so three snails can make any of them look like the others.
pub fn muddled_largest_village() -> Game {
  with_signs(largest_village(), "TONER RACER ENTER EAGER OTTER ETHER CHART RANGE COCOA NOTCH")
}

// Each move picks a house, and then either a name that the shop offers for it or no sign.
pub fn muddle(edit game: Game, moves: [(u8, u8)]) {
  for (house_pick, name_pick) in moves {
    house = house_pick % game.signs.size
    choices = game.spare_for(house).choices()
    expect game.hang(game.signs_with(house, choices.get(name_pick % (choices.size + 1))))
  }
}

// Does what the hints say until the day is won, and expects that to take no more than par.
pub fn follow_hints(edit game: Game) {
  par = Puzzle.of(game).par()
  for _ in 0..=3 * game.signs.size {
    match hints.next(game, par) {
      :hang(house, name) => expect game.hang(game.signs_with(house, name))
      :take_down(house) => expect game.hang(game.signs_with(house, none))
      :send => {
        expect game.renames_today() == par and game.finish_day(par)
        return
      }
    }
  }

  panic("the hints went round in circles")
}

pub fn follow_to_the_end(edit game: Game) {
  while not game.is_over() { follow_hints(edit game) }
}
