// Why hints steer toward the best signs, and never go round in circles.
part of hints

// Whether the house has a name that the player has hung today.
spec fn is_new(morning: [Name?], signs: [Name?], house: Int) -> Bool {
  signs.get(house) is some(some(name)) and morning.get(house) != some(some(name))
}

spec fn is_kept(morning: [Name?], signs: [Name?], goal: [Name], house: Int) -> Bool {
  is_new(morning, signs, house) and signs.get(house) == some(goal.get(house))
}

// Whether the others can only keep a name that the goal doesn't by giving up an earlier one.
spec fn keeps_as_much(morning: [Name?], signs: [Name?], goal: [Name], others: [Name]) -> Bool {
  every house in 0..signs.size {
    if is_kept(morning, signs, others, house) and not is_kept(morning, signs, goal, house) {
      any earlier in 0..house {
        is_kept(morning, signs, goal, earlier) and not is_kept(morning, signs, others, earlier)
      }
    }
  }
}

spec fn Aim.is_met_by(self, signs: [Name]) -> Bool {
  leads_on(@days.plan, @days.today, signs, @later) and renamed(@morning, signs) <= @par
}

// Whether `meet` could give this answer.
spec fn Aim.solves(self, signs: [Name], pinned: [Name?], first: Int, renames: Int) -> Bool {
  require 0 <= first <= @morning.size

  has_pins(signs, pinned)
    and leads_on(@days.plan, @days.today, signs, @later)
    and range_list(first, @morning.size)
        .count(house => @morning[house] is some(former) and signs.get(house) != former)
      <= renames
}

spec fn Aim.is_closest(self, signs: [Name?], goal: [Name]) -> Bool {
  @is_met_by(goal) and every others: [Name] {
    if @is_met_by(others) { keeps_as_much(@morning, signs, goal, others) }
  }
}

spec fn Aim.has_kept(self, signs: [Name?], goal: [Name], pinned: [Name?]) -> Bool {
  pinned.size == signs.size and every house, pin in pinned {
    pin == if is_kept(@morning, signs, goal, house) { signs[house] } else { none }
  }
}

// The goal depends on the names that it keeps, and not on any of the other signs.
spec fn Aim.settles_on(self, signs: [Name?], goal: [Name]) -> Bool {
  require signs.size == @morning.size

  @is_closest(signs, goal) and any pinned: [Name?] {
    @has_kept(signs, goal, pinned)
      and @meet(pinned, 0, @par) returns _
      and @meet(pinned, 0, @par) == goal
  }
}

spec fn Aim.is_lowest(self) -> Bool {
  every signs: [Name] {
    not (leads_on(@days.plan, @days.today, signs, @later - 1) and renamed(@morning, signs) <= @par)
  }
}

// Whether the lowest aim that can be met settles on this goal.
spec fn is_chosen(game: Game, par: Int, goal: [Name]) -> Bool {
  DaysLeft.of(game.village, game.day()) returns _ and any later in 0..game.signs.size + 1 {
    days = DaysLeft.of(game.village, game.day())
    aim = Aim { days, morning: game.morning, par, later }
    aim.is_lowest() and aim.settles_on(game.signs, goal)
  }
}

// The player's names use up par's renames, so a goal that keeps them all changes nothing else.
proof fn is_left_alone(game: Game, par: Int, signs: [Name], goal: [Name]) {
  require game.addresses() == signs and is_at_par(game, par, goal) and not game.is_over()
  require keeps_as_much(game.morning, game.signs, goal, signs)
  claim game.renames_today() < par or goal == signs

  prove every house in 0..signs.size {
    not is_new(game.morning, game.signs, house) or goal[house] == signs[house]
  }
}

// A wrong sign may have to come down before the right one can go up.
spec fn steps_left(signs: [Name?], goal: [Name]) -> Int {
  claim 0 <= result <= 2 * signs.size

  range_list(0, signs.size).sum(house => if signs[house] == goal.get(house) {
    0
  } else if signs[house] is none {
    1
  } else {
    2
  })
}

spec fn count_kept(morning: [Name?], signs: [Name?], goal: [Name]) -> Int {
  range_list(0, signs.size).count(house => is_kept(morning, signs, goal, house))
}

// The goal only changes when it keeps one more name, so that outweighs all the steps of ten houses.
spec fn distance(morning: [Name?], signs: [Name?], goal: [Name]) -> Int {
  21 * (signs.size - count_kept(morning, signs, goal)) + steps_left(signs, goal)
}

// Whether one house that had the wrong sign has been given the goal's, or has had its own taken
// down.
spec fn is_step(signs: [Name?], goal: [Name], house: Int, moved: [Name?]) -> Bool {
  0 <= house < signs.size
    and signs.size == moved.size == goal.size
    and signs[house] != goal[house]
    and (moved[house] == goal[house] or (moved[house] is none and signs[house] is not none))
    and every other, sign in signs { other == house or moved[other] == sign }
}

proof fn takes_a_step(signs: [Name?], goal: [Name], house: Int, moved: [Name?]) {
  require is_step(signs, goal, house, moved)
  claim steps_left(moved, goal) < steps_left(signs, goal)

  range_list_join(0, house, signs.size)
  range_list_join(house, house + 1, signs.size)
}

// Two goals that each keep as much as the other keep the same names.
proof fn keep_the_same(morning: [Name?], signs: [Name?], a: [Name], b: [Name], houses: Int) {
  require keeps_as_much(morning, signs, a, b) and keeps_as_much(morning, signs, b, a)
  require 0 <= houses <= signs.size
  claim every house in 0..houses {
    is_kept(morning, signs, a, house) == is_kept(morning, signs, b, house)
  }

  if houses > 0 { keep_the_same(morning, signs, a, b, houses - 1) }
}

proof fn settles_closer(
  aim: Aim,
  signs: [Name?],
  goal: [Name],
  house: Int,
  moved: [Name?],
  new_goal: [Name],
) {
  require is_step(signs, goal, house, moved) and signs.size == aim.morning.size <= 10
  require aim.settles_on(signs, goal) and aim.settles_on(moved, new_goal)

  spec morning = aim.morning
  claim 0 <= distance(morning, moved, new_goal) < distance(morning, signs, goal)

  // The step leaves the old goal as close as any, so the new one keeps the same names.
  prove keeps_as_much(morning, signs, goal, new_goal)
  keep_the_same(morning, moved, goal, new_goal, moved.size)
  if is_kept(morning, moved, goal, house) {
    prove count_kept(morning, moved, new_goal) > count_kept(morning, signs, goal)
  } else {
    prove every pinned: [Name?] {
      every new_pins: [Name?] {
        if aim.has_kept(signs, goal, pinned) and aim.has_kept(moved, new_goal, new_pins) {
          pinned == new_pins
        }
      }
    }

    prove new_goal == goal
    prove count_kept(morning, moved, goal) == count_kept(morning, signs, goal)
    takes_a_step(signs, goal, house, moved)
  }
}

spec fn is_same_morning(game: Game, other: Game) -> Bool {
  identical(game.village, other.village)
    and game.reports == other.reports
    and game.morning == other.morning
}

// A step doesn't change the morning, so the lowest aim stays the same.
proof fn chooses_closer(
  game: Game,
  par: Int,
  moved: Game,
  house: Int,
  goal: [Name],
  new_goal: [Name],
) {
  require is_same_morning(game, moved)
  require is_step(game.signs, goal, house, moved.signs)
  require is_chosen(game, par, goal) and is_chosen(moved, par, new_goal)
  claim 0
    <= distance(game.morning, moved.signs, new_goal)
    < distance(game.morning, game.signs, goal)

  days = DaysLeft.of(game.village, game.day())
  prove every later in 0..game.signs.size + 1 {
    aim = Aim { days, morning: game.morning, par, later }
    if aim.is_lowest() and aim.settles_on(game.signs, goal) {
      0 <= distance(game.morning, moved.signs, new_goal) < distance(game.morning, game.signs, goal)
    }
  } by {
    settles_closer(
      Aim { days, morning: game.morning, par, later },
      game.signs,
      goal,
      house,
      moved.signs,
      new_goal,
    )
  }
}
