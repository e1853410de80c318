// One player's week in a village.
import ./letter_box { LetterBox, hanging }
import ./names { Letter, Name }
import ./post
import ./snails { Appetite }
import ./village { Day, Village }

// A day that has been won. `par` is the fewest renames that would have done it.
pub type Report {
  pub readonly signs: List<Name>,
  pub readonly appetite: Appetite,
  pub readonly renames: Int,
  pub readonly par: Int,
  pub readonly had_hint: Bool,
}
  // No day is won unless all of its mail is sure to arrive.
  claim post.is_certain(@signs, @appetite)

pub fn Report.is_gold(self) -> Bool {
  claim if @had_hint or @renames > @par { not result }
  claim if not @had_hint and @renames == @par { result }

  @renames <= @par and not @had_hint
}

// Counts the houses that had a name before, and have another one after.
pub spec fn changed(before: [Name], after: [Name]) -> Int {
  range_list(0, before.size).count(house => after.get(house) != before[house])
}

// Returns the signs that were up on the morning after these days. New houses are left out.
pub fn signs_after(plan: Village, reports: [Report]) -> [Name] {
  if reports.last() is some(yesterday) { yesterday.signs } else { plan.old_signs }
}

// `morning` has the signs as they were when the day began, and a house that has no sign is none.
// `hints` says whether a hint was taken, for each day that has been reached since the week was
// started. After going back, that includes days that are still to come.
pub type Game {
  pub readonly village: Village,
  pub readonly stock: LetterBox,
  pub readonly morning: List<Name?>,
  pub readonly signs: List<Name?>,
  pub readonly reports: List<Report> = [],
  pub readonly hints: List<Bool>,
}
  // The signs never use a letter more often than the village owns it.
  claim every letter: Letter { hanging(@signs, letter) <= @stock.count(letter) }
  claim @signs.size == @morning.size
  // The houses that stand, and the letters that have come, are those that the village plans.
  claim @reports.size <= @village.days.size
  claim @signs.size == @village.days[min(@reports.size, @village.days.size - 1)].houses
  claim every letter: Letter {
    @stock.count(letter)
      == village.delivered(@village.days[..min(@reports.size + 1, @village.days.size)], letter)
  }
  // Each past day was won with all of its houses, against its own snails.
  claim every day, report in @reports {
    report.signs.size == @village.days[day].houses
      and report.appetite == @village.days[day].appetite
  }
  // It was won with the letters that had come by then, and all of its renames were counted.
  claim every day, report in @reports {
    every letter: Letter {
      hanging(village.hung(report.signs, @village.days[day].houses), letter)
        <= village.delivered(@village.days[..day + 1], letter)
    }
  }
  claim every day, report in @reports {
    report.renames == changed(signs_after(@village, @reports[..day]), report.signs)
  }
  // No rename goes uncounted: the morning's signs are those that won yesterday, or the old ones.
  claim every house, sign in @morning {
    sign
      == if @reports.last() is some(yesterday) {
        yesterday.signs.get(house)
      } else {
        @village.old_signs.get(house)
      }
  }
  claim @reports.size < @village.days.size or @signs == @morning
  // No hint is ever forgotten, and it's on the report of its day, however often that's played.
  claim min(@reports.size, @village.days.size - 1) < @hints.size <= @village.days.size
  claim every method {
    every day, was_taken in old @hints { day < @hints.size and (@hints[day] or not was_taken) }
  }
  claim every day, report in @reports { report.had_hint == @hints[day] }

// A saved week brings its hints with it.
pub fn Game.new(take plan: Village, hints: [Bool] = []) -> Game {
  claim result.village == old plan and result.reports.is_empty()
  claim every day in 0..result.village.days.size {
    (result.hints.get(day) == true) == (hints.get(day) == true)
  }

  claim every house, sign in result.signs { sign == old plan.old_signs.get(house) }
  claim result.morning == result.signs

  stock = village.stock(plan.days, 0)
  signs = village.hung(plan.old_signs, plan.days[0].houses)
  if not stock.covers(signs) { panic("a village has the letters for its old signs") }
  reached = if hints.is_empty() { [false] } else { hints[..min(hints.size, plan.days.size)] }
  Game { village: plan, stock, morning: signs, signs, hints: reached }
}

pub fn Game.is_over(self) -> Bool {
  claim result == every day in 0..@village.days.size { @reports.get(day) is not none }

  @reports.size == @village.days.size
}

// Whether the week is unfinished, and has got past Monday's old signs. A hint alone doesn't count.
pub fn Game.is_under_way(self) -> Bool {
  not @is_over() and (@has_reached_tuesday() or @signs != @morning)
}

// Going back to Monday takes away the reports, but `hints` keeps its entry for each day reached.
fn Game.has_reached_tuesday(self) -> Bool { @hints.size > 1 }

// Once the week is over, this stays at its last day.
pub fn Game.day(self) -> Int { min(@reports.size, @village.days.size - 1) }

// What the village plans for today: its houses, its snails and its new letters.
pub fn Game.day_plan(self) -> read Day {
  claim if not @is_over() { result == @village.days[@reports.size] }

  @village.days[@day()]
}

// Whether the village owns enough letters to make all of these signs at once.
pub spec fn Game.has_letters_for(self, signs: [Name?]) -> Bool {
  every letter: Letter { hanging(signs, letter) <= @stock.count(letter) }
}

// A new sign can reuse the letters of the one that it replaces.
pub fn Game.spare_for(self, house: Int) -> LetterBox {
  // The shop offers a name just when the village has the letters to hang it there.
  claim every name: Name {
    result.can_make(name) == @has_letters_for(@signs.with_item_at(house, some(name)))
  }

  @stock.after(@signs_with(house, none))
}

pub fn Game.signs_with(self, house: Int, sign: Name?) -> List<Name?> {
  claim result == @signs.with_item_at(house, sign)

  var signs = copy @signs
  signs[house] = sign
  signs
}

// Changes the signs, or returns false if there aren't the letters for them.
pub fn Game.hang(edit self, signs: [Name?]) -> Bool {
  spec has_letters = (old self).has_letters_for(signs)
  claim result == (not old @is_over() and signs.size == old @signs.size and has_letters)
  claim identical(self, Game { ..old self, signs: @signs })
  claim @signs[..] == if result { signs } else { old @signs[..] }

  if @is_over() or signs.size != @signs.size or not @stock.covers(signs) { return false }
  @signs = signs
  true
}

pub fn Game.had_hint(self) -> Bool { not @is_over() and @hints[@day()] }

// A hint only costs the stamp of the day on which it was given.
pub fn Game.note_hint(edit self) {
  claim identical(self, Game { ..old self, hints: @hints })
  claim @hints == if @is_over() { old @hints } else { (old @hints).with_item_at(@day(), true) }

  if not @is_over() { @hints[@day()] = true }
}

// Naming a new house is free, and so is a name that was changed and then changed back.
pub fn Game.is_renamed(self, house: Int) -> Bool {
  @morning[house] is not none and @signs[house] != @morning[house]
}

pub fn Game.renames_today(self) -> Int {
  claim result == range_list(0, @signs.size)
    .count(house => @morning[house] is some(former) and @signs[house] != former)

  var renames = 0
  for house in 0..@signs.size {
    if @is_renamed(house) { renames += 1 }
  }

  renames
}

pub fn Game.renames_so_far(self) -> Int {
  claim result == @reports.map(report => report.renames).sum() + @renames_today()
  claim if @is_over() { result == @reports.map(report => report.renames).sum() }

  @reports.sum(report => report.renames) + @renames_today()
}

pub data Rename { house: Int, from: Name, to: Name }

// Lists the renames of a day that's been won.
pub fn Game.renames_on(self, day: Int) -> List<Rename> {
  require 0 <= day < @reports.size
  claim result.size == @reports[day].renames
  claim every rename in result {
    rename.from == signs_after(@village, @reports[..day]).get(rename.house)
      and rename.to == @reports[day].signs.get(rename.house)
      and rename.from != rename.to
  }

  (before, after) = (signs_after(@village, @reports[..day]), @reports[day].signs)
  var renames = List<Rename>()
  for house, from in before {
    invariant renames.size == range_list(0, house).count(seen => after.get(seen) != before[seen])

    if after[house] != from { renames.push(Rename { house, from, to: after[house] }) }
  }

  renames
}

// Returns every house's name, or none while a house has no sign.
pub fn Game.addresses(self) -> List<Name>? {
  claim (result is none) == @signs.has(none)
  claim if result is some(found) {
    found.size == @signs.size and every house, name in found { @signs[house] == name }
  }

  if @signs.has(none) { return none }
  @signs.map(sign => sign else panic("every house has a sign"))
}

// Today's renames are the changes from the signs that won yesterday, or from the old ones.
pub proof fn counts_changes(game: Game, signs: [Name]) {
  require game.signs.size == signs.size and every house, name in signs { game.signs[house] == name }

  spec before = signs_after(game.village, game.reports)
  claim game.renames_today() == changed(before, signs)

  spec last = game.village.days.size - 1
  spec won = game.reports.size
  prove won == 0 or game.village.days[won - 1].houses <= game.village.days[min(won, last)].houses
  prove before.size <= signs.size
  range_list_join(0, before.size, signs.size)
}

// Returns what would be recorded if the day ended now, or none if it hasn't been won.
pub fn Game.report(self, par: Int) -> Report? {
  claim (result is not none)
    == (@addresses() is some(signs) and post.is_certain(signs, @day_plan().appetite))
  claim if result is some(report) {
    report.signs == @addresses()
      and report.appetite == @day_plan().appetite
      and report.renames == @renames_today()
      and report.par == par
      and report.had_hint == @had_hint()
  }

  signs = try @addresses()
  appetite = @day_plan().appetite
  if not post.is_certain(signs, appetite) { return none }
  Report { signs, appetite, renames: @renames_today(), par, had_hint: @had_hint() }
}

// Records the day and starts the next, or returns false if the day hasn't been won.
pub fn Game.finish_day(edit self, par: Int) -> Bool {
  claim result == (not old @is_over() and old @report(par) is not none)
  claim if not result { identical(self, old self) }
  claim identical(@village, old @village)

  // The day's report is added, and those of earlier days stay as they were.
  claim if result {
    @reports.size == old @reports.size + 1 and @reports.last() == old @report(par)
  }

  claim every day, report in old @reports { @reports.get(day) == report }

  // The new day has the houses that were planned for it, and the new ones are bare.
  claim if result and @village.days.get(@reports.size) is some(tomorrow) {
    @signs.size == tomorrow.houses
  }

  claim every house, sign in @signs { house < old @signs.size or sign is none }

  // The new day only has a hint if one was taken on it before going back.
  claim every day, was_taken in @hints { was_taken == (old @hints.get(day) == true) }

  // The box gains just the letters that come on the new day.
  claim if result and @village.days.get(@reports.size) is some(tomorrow) {
    every letter: Letter {
      @stock.count(letter)
        == old @stock.count(letter) + tomorrow.letters.count(new => new == letter)
    }
  }

  // No sign changes overnight, and the new day's renames are counted from there.
  claim if result { @morning == @signs }
  claim every house, sign in old @signs { @signs.get(house) == some(sign) }

  if @is_over() { return false }
  report = @report(par) else return false
  proof counts_changes(self, report.signs)
  @reports.push(report)
  if @village.days.get(@reports.size) is some(tomorrow) {
    @stock.add(tomorrow.letters)
    @signs.grow_by(tomorrow.houses - @signs.size, none)
    if @hints.size == @reports.size { @hints.push(false) }
  }

  @morning = @signs
  true
}

// Makes a day that was won today again, or returns false if it wasn't won.
pub fn Game.go_back(edit self, day: Int) -> Bool {
  claim result == (0 <= day < old @reports.size)
  claim if not result { identical(self, old self) }

  // The earlier days stay as they were, and so does every hint.
  claim identical(@village, old @village) and @hints == old @hints
  claim if result { @reports == old @reports[..day] }

  // The signs that won the day are hanging, and they count as just the renames that they did then.
  claim if result { @addresses() == old @reports[day].signs }
  claim if result { @renames_today() == old @reports[day].renames }

  // The box has none of a later day's letters.
  claim if result {
    every letter: Letter {
      @stock.count(letter) == village.delivered(@village.days[..day + 1], letter)
    }
  }

  if day < 0 or day >= @reports.size { return false }
  spec won_with = @reports[day].signs
  houses = @village.days[day].houses
  @signs = village.hung(@reports[day].signs, houses)
  @reports.truncate(day)
  @morning = village.hung(signs_after(@village, @reports), houses)
  @stock = village.stock(@village.days, day)
  proof counts_changes(self, won_with)
  true
}

// Whatever the player has done, there are names that the box can spell and that win today.
pub proof fn is_never_stuck(game: Game) {
  spec answer = game.village.answer
  claim game.has_letters_for(village.hung(answer, game.signs.size))
  claim game.signs.size <= answer.size
    and post.is_certain(answer[..game.signs.size], game.day_plan().appetite)
}

pub fn Game.are_snails_hungrier(self) -> Bool {
  @day() > 0 and @day_plan().appetite > @village.days[@day() - 1].appetite
}

// Returns the first day, from today on, when the snails could confuse two names.
pub fn Game.day_confused(self, a: Name, b: Name) -> Int? {
  claim every day in @day()..(result else @village.days.size) {
    not post.are_confusable(a, b, @village.days[day].appetite)
  }

  claim if result is some(day) {
    day >= @day() and post.are_confusable(a, b, @village.days[day].appetite)
  }

  at = try @village.days[@day()..].find_where(day => post.are_confusable(a, b, day.appetite))
  @day() + at
}

pub fn Game.is_same_day(self, other: Game) -> Bool {
  @village == other.village and @reports == other.reports
}
