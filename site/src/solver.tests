import ./game { signs_of }
import ./letter_box { letters_of }

fn puzzle(words: Str, spare: Str, appetite: Appetite) -> Puzzle {
  var stock = LetterBox()
  stock.add(letters_of(words.replace(" ", "").replace("-", "") + spare))
  Puzzle { morning: signs_of(words), stock, appetite }
}

test "nothing is renamed if the new house can be named as things stand" {
  expect puzzle("HEDGE ROBIN -", "OTTER", 3).par() == 0
}

test "one rename can mend two mix-ups" {
  day = puzzle("SPARE STARE STORK", "INOB", 2)
  expect day.par() == 1
  solution = day.solve(1, [none, none, none]) else panic("it has a solution")
  expect [solution[0], solution[2]] == names.listed("SPARE STORK")
}

test "a good name has to go if a new house needs its letters" {
  // The spare letters spell nothing until JAZZY gets the A from VAULT.
  expect puzzle("VAULT -", "JZZYDE", 1).par() == 1
}

test "a pinned name stays where it is, and counts as a rename" {
  day = puzzle("HEDGE LEDGE -", "ROBINOTTER", 1)
  expect day.solve(1, signs_of("ROBIN - OTTER")) == names.listed("ROBIN LEDGE OTTER")
  expect day.solve(0, signs_of("ROBIN - OTTER")) is none
  expect day.solve(2, signs_of("HEDGE LEDGE -")) is none
}

// Tries every three names that the box can spell.
fn slow_par(day: Puzzle) -> Int? {
  choices = day.stock.choices()
  var counts = List<Int>()
  for a in choices {
    for b in choices {
      for c in choices {
        if wins(day, [a, b, c]) { counts.push(count_renames(day, [a, b, c])) }
      }
    }
  }

  counts.min()
}

fn wins(day: Puzzle, signs: [Name]) -> Bool {
  post.is_certain(signs, day.appetite) and day.stock.covers(signs.map(name => some(name)))
}

fn count_renames(day: Puzzle, signs: [Name]) -> Int {
  [0, 1, 2].count(house => day.morning[house] is some(name) and name != signs[house])
}

const old_names: List<Text> = ["SHEET", "SLEET", "STEEL", "THOSE", "SHELL", "-"]
const spares: List<Text> = ["", "O", "EELST", "HOOST", "EEHLLOST"]

type OldName = Int where 0 <= it < 6
type Spare = Int where 0 <= it < 5

test "the search agrees with trying every set of names" (
  picks: [OldName; 3],
  spare: Spare,
  appetite: Appetite,
) {
  day = puzzle(picks.map(pick => old_names[pick]).join(" "), spares[spare], appetite)
  par = slow_par(day) else {
    expect day.solve(3, [none, none, none]) is none
    return
  }

  expect day.par() == par
  solution = day.solve(par, [none, none, none]) else panic("par has a solution")
  expect wins(day, solution) and count_renames(day, solution) == par
}
