import ./county
import ./game { signs_of }
import ./village { hamlet }

// Does what the hints say until the day is won, and expects that to take no more than par.
pub fn follow_hints(edit game: Game) {
  par = Puzzle.of(game).par()
  for _ in 0..=3 * game.signs.size {
    match next(game, par) {
      :hang(house, name) => expect game.hang(game.signs_with(house, name))
      :take_down(house) => expect game.hang(game.signs_with(house, none))
      :send => {
        expect game.renames_today() == par and game.finish_day(par)
        return
      }
    }
  }

  panic("the hints went round in circles")
}

test "a hint builds on the player's own good names" {
  var game = Game(hamlet())
  expect game.hang(signs_of("ROBIN LEDGE -"))
  expect next(game, 1) is :hang(2, _)
  expect game.hang(signs_of("ROBIN LEDGE OTTER"))
  expect next(game, 1) == :send
}

test "a hint puts back a name that didn't need to change" {
  var game = Game(hamlet())
  expect game.hang(signs_of("ROBIN HEDGE OTTER"))
  expect next(game, 1) == :hang(1, names.listed("LEDGE")[0])
}

test "a sign is only taken down for letters that another house is short of" {
  var game = Game(county.villages[0])
  expect game.hang(signs_of("SEALS HEDGE LADLE")) and game.finish_day(2)

  // Going back to the morning's names takes ALGAE's and HEDGE's letters, and none of SEDGE's.
  expect game.hang(signs_of("SEDGE ALGAE HEDGE LEASE"))
  expect next(game, 0) is :take_down(1 | 2)
}

pub type VillageNumber = Int where 0 <= it < 4

// Each move picks a house, and then either a name that the shop offers for it or no sign.
pub fn muddle(edit game: Game, moves: [(u8, u8)]) {
  for (house_pick, name_pick) in moves {
    house = house_pick % game.signs.size
    choices = game.spare_for(house).choices()
    expect game.hang(game.signs_with(house, choices.get(name_pick % (choices.size + 1))))
  }
}

test "hints win every day at par, whatever muddle the signs are in" (
  number: VillageNumber,
  moves: [(u8, u8); 4],
) {
  var game = Game(county.villages[number])
  while not game.is_over() {
    muddle(edit game, moves)
    follow_hints(edit game)
  }
}
