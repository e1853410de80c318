// A village is a plan for up to a week: when houses are built, and how hungry the snails get.
import time { Date }
import ./letter_box { LetterBox, hanging }
import ./names { Letter, Name }
import ./post
import ./snails { Appetite }

// The picture has room for ten.
pub type HouseCount = Int where 2 <= it <= 10

// `houses` counts all that stand on this day, and `letters` are added to the box that morning.
pub data Day { houses: HouseCount, appetite: Appetite, letters: List<Letter> }

// `old_signs` hang on the first few houses when the player arrives. `answer` has a name for every
// house, and is never shown. It's there to make sure that each day can be won.
pub data Village {
  id: Text,
  title: Text,
  old_signs: List<Name>,
  days: List<Day>,
  answer: List<Name>,
} where is_playable(old_signs, days, answer)

// A village of the day has its date as its id, and no other village's id is a date. A save only
// has the ids, so that's the one way to tell.
pub fn id_for(date: Date) -> Text { "{date}" }

pub fn date_in(id: Str) -> Date? { Date.parse(id) }

pub fn Village.date(self) -> Date? { date_in(@id) }

const weekdays: List<Text> = [
  "Monday", "Tuesday", "Wednesday", "Thursday", "Friday", "Saturday", "Sunday",
]

pub fn weekday(day: Int) -> Text { weekdays[day] }

// Counts how many of a letter come on these days.
pub spec fn delivered(days: [Day], letter: Letter) -> Int {
  days.sum(day => day.letters.count(new => new == letter))
}

// Returns all the letters that have come by this day, which is counted from 0.
pub fn stock(days: [Day], day: Int) -> LetterBox {
  require 0 <= day < days.size
  claim every letter: Letter { result.count(letter) == delivered(days[..day + 1], letter) }

  var box = LetterBox()
  for earlier in days[..day + 1] { box.add(earlier.letters) }

  box
}

// Hangs names on the first houses, and leaves the others bare.
pub fn hung(names: [Name], houses: HouseCount) -> List<Name?> {
  claim never panics
  claim result.size == houses and every house, sign in result { sign == names.get(house) }

  List.filled_by(houses, house => names.get(house))
}

fn is_playable(old_signs: [Name], days: [Day], answer: [Name]) -> Bool {
  claim if result {
    days.size > 0 and old_signs.size <= days[0].houses and old_signs.all_distinct(name => name)
  }

  claim if result {
    every at in 1..days.size {
      days[at - 1].houses <= days[at].houses and days[at - 1].appetite <= days[at].appetite
    }
  }

  // The answer wins every day, with just the letters that have come by then.
  claim if result {
    every at, day in days {
      day.houses <= answer.size
        and post.is_certain(answer[..day.houses], day.appetite)
        and every letter: Letter {
          hanging(hung(answer, day.houses), letter) <= delivered(days[..at + 1], letter)
        }
    }
  }

  first = days.first() else return false
  if days.size > weekdays.size or old_signs.size > first.houses { return false }
  if old_signs.any(name => old_signs.count(other => other == name) > 1) { return false }
  if not stock(days, 0).covers(hung(old_signs, first.houses)) { return false }
  for at, day in days {
    if at > 0 and not follows(days[at - 1], day) { return false }
    if not is_won_by_answer(answer, day, stock(days, at)) { return false }
  }

  true
}

// No house is ever pulled down, and no snail loses its appetite.
fn follows(yesterday: Day, today: Day) -> Bool {
  today.houses >= yesterday.houses and today.appetite >= yesterday.appetite
}

fn is_won_by_answer(answer: [Name], day: Day, box: LetterBox) -> Bool {
  day.houses <= answer.size
    and box.covers(hung(answer, day.houses))
    and post.is_certain(answer[..day.houses], day.appetite)
}

// Counts the renames of a player who knows the answer from the start.
pub fn Village.perfect_score(self) -> Int {
  var renames = 0
  for house, name in @old_signs {
    if name != @answer[house] { renames += 1 }
  }

  renames
}
