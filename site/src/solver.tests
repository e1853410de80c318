import ./county
import ./fixtures { VillageNumber, follow_hints, muddle, signs_of }
import ./hints
import ./letter_box { letters_of }
import ./village

fn puzzle(words: Str, spare: Str, appetite: Appetite) -> Puzzle {
  var stock = LetterBox()
  stock.add(letters_of(words.replace(" ", "").replace("-", "") + spare))
  Puzzle { morning: signs_of(words), stock, appetite }
}

// Returns the winning signs that par's search finds, with at most this many renames.
pub fn solve(day: Puzzle, renames: Int) -> List<Name>? {
  choose(Options.of(day), day.morning, 0, renames)
}

// Any week has to get from the old signs to some that win its last day.
pub fn whole_week(finished: Game) -> Puzzle {
  morning = village.hung(finished.village.old_signs, finished.signs.size)
  Puzzle { ..Puzzle.of(finished), morning }
}

test "nothing is renamed if the new house can be named as things stand" {
  expect puzzle("HEDGE ROBIN -", "OTTER", 3).par() == 0
}

test "one rename can mend two mix-ups" {
  day = puzzle("SPARE STARE STORK", "INOB", 2)
  expect day.par() == 1
  solution = solve(day, 1) else panic("it has a solution")
  expect [solution[0], solution[2]] == names.listed("SPARE STORK")
}

test "a good name has to go if a new house needs its letters" {
  // The spare letters spell nothing until JAZZY gets the A from VAULT.
  expect puzzle("VAULT -", "JZZYDE", 1).par() == 1
}

// Tries every three names that the box can spell.
fn slow_par(day: Puzzle) -> Int? {
  choices = day.stock.choices()
  var counts = List<Int>()
  for a in choices {
    for b in choices {
      for c in choices {
        if can_hang_together(day, [a, b, c]) { counts.push(count_renames(day, [a, b, c])) }
      }
    }
  }

  counts.min()
}

fn can_hang_together(day: Puzzle, signs: [Name]) -> Bool {
  post.is_certain(signs, day.appetite) and day.stock.covers(signs.map(name => some(name)))
}

fn count_renames(day: Puzzle, signs: [Name]) -> Int {
  List
    .filled_by(signs.size, house => house)
    .count(house => day.morning[house] is some(name) and name != signs[house])
}

const old_names: List<Text> = ["SHEET", "SLEET", "STEEL", "THOSE", "SHELL", "-"]
const spares: List<Text> = ["", "O", "EELST", "HOOST", "EEHLLOST"]

type OldName = Int where 0 <= it < 6
type Spare = Int where 0 <= it < 5

test "the search agrees with trying every set of names" (
  picks: [OldName; 3],
  spare: Spare,
  appetite: Appetite,
) {
  day = puzzle(picks.map(pick => old_names[pick]).join(" "), spares[spare], appetite)
  par = slow_par(day) else {
    expect solve(day, 3) is none
    return
  }

  expect day.par() == par
  solution = solve(day, par) else panic("par has a solution")
  expect can_hang_together(day, solution) and count_renames(day, solution) == par
}

// Whether some of the candidates can join the names that are up, until every house has one.
fn can_be_completed(day: Puzzle, up: [Name], candidates: [Name]) -> Bool {
  if up.size == day.morning.size { return true }
  fitting = candidates.filter(name => can_hang_together(day, up + [name]))
  for at, name in fitting {
    if can_be_completed(day, up + [name], fitting[at + 1..]) { return true }
  }

  false
}

// Tries each choice of the signs to leave up, which has a bit for each house.
fn slow_can_solve(day: Puzzle, renames: Int, pinned: [Name?]) -> Bool {
  houses = List.filled_by(pinned.size, house => house)
  var tried = Set<List<Name?>>()
  for kept in 0..1 << houses.size {
    signs = houses.map(house => if pinned[house] is none and (kept >> house) & 1 == 1 {
      day.morning[house]
    } else {
      pinned[house]
    })

    renamed = houses.count(house => day.morning[house] is some(name) and signs[house] != name)
    if renamed > renames or tried.has(signs) { continue }
    tried.add(signs)
    up = signs.filter_map(sign => sign)
    if can_hang_together(day, up) and can_be_completed(day, up, day.stock.choices()) { return true }
  }

  false
}

fn expect_agreement(game: Game, renames: Int, pinned: [Name?]) {
  day = Puzzle.of(game)
  solution = hints.win_with(game, renames, pinned) else {
    expect not slow_can_solve(day, renames, pinned)
    return
  }

  expect solution.size == pinned.size and can_hang_together(day, solution)
  expect count_renames(day, solution) <= renames
  for house, pin in pinned { expect pin is none or pin == solution[house] }
}

test "the searches agree with a plain one on each day of a real village, with and without pins" (
  number: VillageNumber,
  moves: [(u8, u8); 3],
) {
  set_time_limit(120s)
  var game = Game(county.villages[number])
  while not game.is_over() {
    day = Puzzle.of(game)
    par = day.par()
    no_pins: List<Name?> = List.filled(game.signs.size, none)
    expect solve(day, par) is not none and not slow_can_solve(day, par - 1, no_pins)
    expect_agreement(game, par, no_pins)

    muddle(edit game, moves)
    pins = List.filled_by(no_pins.size, house => if game.signs[house] == game.morning[house] {
      none
    } else {
      game.signs[house]
    })

    expect_agreement(game, par, pins)
    expect_agreement(game, par + 1, pins)
    follow_hints(edit game)
  }
}
