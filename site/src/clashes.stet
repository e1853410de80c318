// The trouble that a name would have with the other houses' signs.
import ./game { Game }
import ./names { Name }
import ./post
import ./snails { Appetite }

pub type Clash = taken | too_alike | fails(day: Int) | clear

// Whether these snails could confuse the name with the sign of any house but this one.
pub fn is_muddled(signs: [Name?], house: Int, name: Name, appetite: Appetite) -> Bool {
  claim result == any other, sign in signs {
    other != house and sign is some(hung) and post.are_confusable(name, hung, appetite)
  }

  for other, sign in signs {
    if other != house and sign is some(hung) and post.are_confusable(name, hung, appetite) {
      return true
    }
  }

  false
}

// Returns the earliest trouble that the name would have on this house.
pub fn of(game: Game, house: Int, name: Name) -> Clash {
  require 0 <= house < game.signs.size

  spec days = game.village.days
  spec is_taken = any other, sign in game.signs { other != house and sign == name }
  claim (result == :taken) == is_taken
  claim (result == :too_alike)
    == (not is_taken and is_muddled(game.signs, house, name, game.day_plan().appetite))
  claim if result is :fails(first) {
    game.day() < first < days.size
      and is_muddled(game.signs, house, name, days[first].appetite)
      and every day in game.day()..first {
        not is_muddled(game.signs, house, name, days[day].appetite)
      }
  }

  claim (result == :clear) == every day in game.day()..days.size {
    not is_muddled(game.signs, house, name, days[day].appetite)
  }

  if game.signs_with(house, none).has(name) { return :taken }
  for day in game.day()..game.village.days.size {
    if is_muddled(game.signs, house, name, game.village.days[day].appetite) {
      return if day == game.day() { :too_alike } else { :fails(day) }
    }
  }

  :clear
}
