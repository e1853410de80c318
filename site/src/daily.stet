// Makes a new village for each date, which is the same for everyone.
import random { Rng }
import time { Date }
import ./letter_box { LetterBox }
import ./names { Letter, Name }
import ./post
import ./snails { Appetite }
import ./village { Day, HouseCount, Village }

// `spare` is how many letters are left in the box, at the least, once every house has a sign.
data Outline { houses: HouseCount, appetite: Appetite, spare: Int }

const week = [
  Outline { houses: 4, appetite: 1, spare: 9 },
  Outline { houses: 5, appetite: 2, spare: 9 },
  Outline { houses: 6, appetite: 3, spare: 10 },
  Outline { houses: 7, appetite: 3, spare: 9 },
  Outline { houses: 8, appetite: 3, spare: 8 },
]

pub const day_count = week.size

const first_words: List<Text> = [
  "Upper", "Lower", "Nether", "Old", "Long", "Middle", "East", "West",
]

const second_words: List<Text> = [
  "Oozing", "Puddleby", "Nibbleton", "Mossop", "Dawdle", "Slimbury", "Lettuce", "Mizzle",
  "Sogworth",
]

// The answer is chosen first, and the letters are then delivered in time to spell it.
pub fn village_for(date: Date) -> Village {
  var rng = random.new(date.day_number())
  title = "{pick(edit rng, first_words)} {pick(edit rng, second_words)}"
  loop {
    first = pick(edit rng, names.all)
    look_alike = rng.choice(names.all.filter(name => name.distance(first) == 1)) else continue
    old_signs = [first, look_alike]
    answer = choose_answer(edit rng, old_signs) else continue
    days = plan_days(edit rng, old_signs, answer)
    return Village { id: village.id_for(date), title, old_signs, days, answer }
  }
}

fn pick<T: Copy>(edit rng: Rng, items: [T]) -> T { items[rng.below(items.size)] }

// Keeps the first old sign, and adds names that bring as few new kinds of letter as they can.
fn choose_answer(edit rng: Rng, old_signs: [Name]) -> List<Name>? {
  last_day = week[week.size - 1]
  var answer: List<Name> = [old_signs[0]], candidates = copy names.all
  rng.shuffle(edit candidates)
  while answer.size < last_day.houses {
    newest = answer[answer.size - 1]
    candidates.retain(name => not post.are_confusable(name, newest, last_day.appetite))
    known = letters_in(old_signs) + letters_in(answer)
    answer.push(try candidates.min_by(name => name.letters.count(letter => not known.has(letter))))
  }

  answer
}

fn plan_days(edit rng: Rng, old_signs: [Name], answer: [Name]) -> List<Day> {
  var box = LetterBox(), days = List<Day>()
  for outline in week {
    for_old_signs = box.lacks(old_signs)
    box.add(for_old_signs)
    for_answer = box.lacks(answer[..outline.houses])
    box.add(for_answer)

    // Spare letters come from names that are due soon, so that they spell something.
    useful = letters_in(answer[..min(outline.houses + 2, answer.size)])
    wanted = outline.houses * names.length + outline.spare - box.size()
    spares = List.filled_by(max(wanted, 0), _ => pick(edit rng, useful))
    box.add(spares)
    letters = for_old_signs + for_answer + spares
    days.push(Day { houses: outline.houses, appetite: outline.appetite, letters })
  }

  days
}

fn letters_in(signs: [Name]) -> List<Letter> { signs.flat_map(name => name.letters) }
