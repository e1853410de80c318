// One village's game, as it's written in the save.
import json { Json }
import ./game { Game }
import ./names { Name }
import ./village { Village }

// A house that has no sign is saved as "". `hints` is the game's own list of them. The two fields
// called `had_hint` are older, and are explained at the foot of this file.
pub data SavedGame {
  days: List<SavedDay> = [],
  signs: List<Text> = [],
  had_hint: Bool = false,
  hints: List<Bool> = [],
}

SavedGame is Json

pub data SavedDay { signs: List<Text>, par: Int, had_hint: Bool }
SavedDay is Json

pub fn SavedGame.of(game: Game) -> SavedGame {
  days = game.reports.map(report => SavedDay {
    signs: report.signs.map(name => name.text()),
    par: report.par,
    had_hint: report.had_hint,
  })

  signs = game.signs.map(sign => sign?.text() else "")
  SavedGame { days, signs, had_hint: game.had_hint(), hints: game.hints }
}

// Plays the saved days again under the rules, so a damaged save goes only as far as it's legal.
pub fn SavedGame.replay(self, plan: Village) -> Game {
  var game = Game(plan, @hints)
  @recall_old_hint(edit game)
  for day in @days {
    if not (game.hang(read_signs(day.signs)) and game.finish_day(day.par)) { return game }
    @recall_old_hint(edit game)
  }

  _ = game.hang(read_signs(@signs))
  game
}

fn read_signs(signs: [Text]) -> List<Name?> { signs.map(sign => names.find(sign)) }

// A save from before a player could go back has no `hints`, but only a `had_hint` for each day won
// and one for today. Those are still written, so that an older page can read a newer save, and
// nothing else reads them. Each is recalled as its day is reached, so that a day that's dropped
// from a damaged save leaves no hint behind.
fn SavedGame.recall_old_hint(self, edit game: Game) {
  if @days.get(game.reports.size)?.had_hint else @had_hint { game.note_hint() }
}
