// Works out the player's next move toward a win at par that's as good as any for the week.
import ./days_left { DaysLeft, has_pins, leads_on }
import ./game { Game, Report }
import ./letter_box { LetterBox }
import ./names { Letter, Name }
import ./outlook
import ./solver { renamed, wins_day }

part proofs/hints

pub type Hint = hang(house: Int, name: Name) | take_down(house: Int) | send

// Whether these signs win today, with no more renames than par.
spec fn is_at_par(game: Game, par: Int, signs: [Name]) -> Bool {
  wins_day(game.village, game.day(), signs) and renamed(game.morning, signs) <= par
}

// Whether they do, and no others that do let the rest of the week be won with fewer renames.
spec fn is_best(game: Game, par: Int, signs: [Name]) -> Bool {
  is_at_par(game, par, signs) and every others: [Name] {
    every renames: Int {
      if is_at_par(game, par, others) and leads_on(game.village, game.day(), others, renames) {
        leads_on(game.village, game.day(), signs, renames)
      }
    }
  }
}

pub fn next(game: Game, par: Int) -> Hint {
  require not game.is_over()

  // She only says to send the best signs, and always does if they take all of par's renames.
  claim if result == :send {
    game.addresses() is some(signs) and is_best(game, par, signs)
  }

  claim if game.addresses() is some(signs) and is_best(game, par, signs) {
    game.renames_today() < par or result == :send
  }

  goal = best_win(game, par)
  prove if game.addresses() is some(signs) and is_best(game, par, signs) {
    game.renames_today() < par or goal == signs
  } by {
    if game.addresses() is some(signs) { is_left_alone(game, par, signs, goal) }
  }

  step_toward(game, goal)
}

// The outlook that the player is shown agrees. Of two weeks that go on from this morning by one day
// at par, one that takes the best signs never has the higher outlook.
pub proof fn costs_least(game: Game, par: Int, best: [Report], other: [Report]) {
  spec day = game.reports.size

  require not game.is_over() and best.size == other.size == day + 1
  require best[..day] == game.reports and other[..day] == game.reports
  require is_best(game, par, best[day].signs) and best[day].renames <= par
  require is_at_par(game, par, other[day].signs) and other[day].renames == par

  require outlook.after(game.village, best) returns _
    and outlook.after(game.village, other) returns _

  claim outlook.after(game.village, best) <= outlook.after(game.village, other)

  // The other signs lead on with what their outlook leaves, so the best ones do too.
  days_left.counts_what_is_left(game.village, other, outlook.after(game.village, other))
}

// Hints never go round in circles. Following one always brings down a count that can't go below 0.
pub proof fn gets_closer(game: Game, par: Int, moved: Game) {
  require next(game, par) returns _ and best_win(moved, par) returns _
  require is_same_morning(game, moved)
  require match next(game, par) {
    :hang(house, name) => moved.signs == game.signs.with_item_at(house, some(name))
    :take_down(house) => moved.signs == game.signs.with_item_at(house, none)
    :send => false
  }

  spec goal = best_win(game, par)
  spec new_goal = best_win(moved, par)
  claim 0
    <= distance(game.morning, moved.signs, new_goal)
    < distance(game.morning, game.signs, goal)

  if next(game, par) is :hang(house, _) | :take_down(house) {
    chooses_closer(game, par, moved, house, goal, new_goal)
  }
}

fn step_toward(game: Game, goal: [Name]) -> Hint {
  // The mail is sent just when the goal is up, and a name that's offered can be hung at once.
  claim (result == :send) == every house, name in goal { game.signs[house] == name }
  claim if result is :hang(house, name) {
    name == goal[house]
      and game.signs[house] != name
      and game.has_letters_for(game.signs.with_item_at(house, some(name)))
  }

  // A sign only comes down if it has to go, and has a letter that another house is short of.
  claim if result is :take_down(house) {
    game.signs[house] != goal[house] and any other, name in goal {
      other != house and holds_up(game.signs[house], name, game.spare_for(other))
    }
  }

  wrong =
    List.filled_by(goal.size, house => house).filter(house => game.signs[house] != goal[house])
  if wrong.is_empty() { return :send }
  if wrong.first_where(house => game.spare_for(house).can_make(goal[house])) is some(house) {
    return :hang(house, goal[house])
  }

  // Every name that's wanted needs letters from a sign that has to go, so free one for the first.
  waiting = wrong[0]
  (name, box) = (goal[waiting], game.spare_for(waiting))
  letter = name.letters.first_where(it => name.count(it) > box.count(it))
    else panic("the box can't make this name")
  holder = wrong.first_where(
    house => house != waiting and game.signs[house] is some(sign) and sign.count(letter) > 0
  )

  :take_down(holder else panic("the box covers the goal"))
}

// Whether the sign has a letter that the box has too few of to make the name.
spec fn holds_up(sign: Name?, name: Name, box: LetterBox) -> Bool {
  sign is some(hung) and any letter: Letter {
    hung.count(letter) > 0 and name.count(letter) > box.count(letter)
  }
}

// Returns the signs that she steers toward.
fn best_win(game: Game, par: Int) -> List<Name> {
  require not game.is_over()
  claim is_best(game, par, result)

  // A name that was hung today only goes if no best signs have it, beside the earlier ones that
  // stay.
  claim every others: [Name] {
    if is_best(game, par, others) { keeps_as_much(game.morning, game.signs, result, others) }
  }

  // The choice depends on nothing but the morning and the names that are kept.
  claim is_chosen(game, par, result)

  days = DaysLeft.of(game.village, game.day())
  for later in 0..game.signs.size + 1 {
    invariant every signs: [Name] {
      not (is_at_par(game, par, signs) and leads_on(game.village, game.day(), signs, later - 1))
    }

    aim = Aim { days, morning: game.morning, par, later }
    if aim.closest_to(game.signs) is some(goal) { return goal }
  }

  panic("par can be reached, and tomorrow every house can take the answer's name")
}

// Signs meet an aim if they win today with at most `par` renames, and the days after it can then be
// won with at most `later`.
type Aim { days: read DaysLeft, morning: [Name?], par: Int, later: Int }
  claim @morning.size == @days.plan.days[@days.today].houses

// Keeps as many of the signs that the player has hung today as it can, taking them in order.
fn Aim.closest_to(self, signs: [Name?]) -> List<Name>? {
  require signs.size == @morning.size
  claim if result is some(goal) { @settles_on(signs, goal) }
  claim if result is none {
    every others: [Name] { not @is_met_by(others) }
  }

  var pinned: List<Name?> = List.filled(signs.size, none)
  var goal = try @meet(pinned, 0, @par)
  for house, sign in signs {
    invariant pinned.size == signs.size and @meet(pinned, 0, @par) == goal
    invariant @is_met_by(goal) and has_pins(goal, pinned)
    invariant every at, pin in pinned {
      pin == if at < house and is_kept(@morning, signs, goal, at) { signs[at] } else { none }
    }

    invariant every at in 0..house {
      every others: [Name] {
        if is_new(@morning, signs, at) and pinned[at] is none and @is_met_by(others) {
          others[at] != signs[at] or not has_pins(others, pinned[..at])
        }
      }
    }

    if sign is none or sign == @morning[house] { continue }
    pinned[house] = sign
    if @meet(pinned, 0, @par) is some(closer) { goal = closer } else { pinned[house] = none }
  }

  goal
}

// Tries each choice of the old names to keep from this house on, with this many renames to spare. A
// house that has a name in `pinned` must take that one.
fn Aim.meet(self, pinned: [Name?], house: Int, renames: Int) -> List<Name>? {
  require 0 <= house <= pinned.size == @morning.size
  claim if result is some(signs) { @solves(signs, pinned, house, renames) }
  claim if result is none {
    every signs: [Name] { not @solves(signs, pinned, house, renames) }
  }

  if renames < 0 { return none }
  if house == pinned.size { return @days.complete(pinned, @later) }
  former = @morning[house]
  if former is not none and pinned[house] is none {
    kept = List.filled_by(pinned.size, at => if at == house { former } else { pinned[at] })
    if @meet(kept, house + 1, renames) is some(signs) { return signs }
  }

  @meet(pinned, house + 1, renames - Int(former is not none and pinned[house] != former))
}
