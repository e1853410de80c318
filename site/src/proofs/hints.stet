// Why hints steer toward the best signs, and never go round in circles.
part of hints

// Whether the house has a name that the player has hung today.
spec fn is_new(morning: [Name?], signs: [Name?], house: Int) -> Bool {
  signs.get(house) is some(some(name)) and morning.get(house) != some(some(name))
}

spec fn is_kept(morning: [Name?], signs: [Name?], goal: [Name], house: Int) -> Bool {
  is_new(morning, signs, house) and signs.get(house) == some(goal.get(house))
}

// Whether the others can only keep a name that the goal doesn't by giving up an earlier one.
spec fn keeps_as_much(morning: [Name?], signs: [Name?], goal: [Name], others: [Name]) -> Bool {
  every house in 0..signs.size {
    if is_kept(morning, signs, others, house) and not is_kept(morning, signs, goal, house) {
      any earlier in 0..house {
        is_kept(morning, signs, goal, earlier) and not is_kept(morning, signs, others, earlier)
      }
    }
  }
}

spec fn Aim.is_met_by(self, signs: [Name]) -> Bool {
  leads_on(@days.plan, @days.today, signs, @later) and renamed(@morning, signs) <= @par
}

// Whether `meet` could give this answer.
spec fn Aim.solves(self, signs: [Name], pinned: [Name?], first: Int, renames: Int) -> Bool {
  require 0 <= first <= @morning.size

  has_pins(signs, pinned)
    and leads_on(@days.plan, @days.today, signs, @later)
    and range_list(first, @morning.size)
        .count(house => @morning[house] is some(former) and signs.get(house) != former)
      <= renames
}

spec fn Aim.is_closest(self, signs: [Name?], goal: [Name]) -> Bool {
  @is_met_by(goal) and every others: [Name] {
    if @is_met_by(others) { keeps_as_much(@morning, signs, goal, others) }
  }
}

spec fn Aim.has_kept(self, signs: [Name?], goal: [Name], pinned: [Name?]) -> Bool {
  pinned.size == signs.size and every house, pin in pinned {
    pin == if is_kept(@morning, signs, goal, house) { signs[house] } else { none }
  }
}

// The goal depends on the names that it keeps, and not on any of the other signs.
spec fn Aim.settles_on(self, signs: [Name?], goal: [Name]) -> Bool {
  require signs.size == @morning.size

  @is_closest(signs, goal) and any pinned: [Name?] {
    @has_kept(signs, goal, pinned) and @meet(pinned, 0, @par) == goal
  }
}

spec fn Aim.is_lowest(self) -> Bool {
  every signs: [Name] {
    not (leads_on(@days.plan, @days.today, signs, @later - 1) and renamed(@morning, signs) <= @par)
  }
}

spec fn is_chosen(game: Game, par: Int, goal: [Name]) -> Bool {
  days = DaysLeft.of(game.village, game.day())
  any later in 0..game.signs.size + 1 {
    aim = Aim { days, morning: game.morning, par, later }
    aim.is_lowest() and aim.settles_on(game.signs, goal)
  }
}

// The player's names use up par's renames, so a goal that keeps them all changes nothing else.
proof fn is_left_alone(game: Game, par: Int, signs: [Name], goal: [Name]) {
  require game.addresses() == signs and is_at_par(game, par, goal) and not game.is_over()
  require keeps_as_much(game.morning, game.signs, goal, signs)
  claim game.renames_today() < par or goal == signs

  prove every house in 0..signs.size {
    not is_new(game.morning, game.signs, house) or goal[house] == signs[house]
  }
}
