// The browser's storage, which every tab shares.
import storage
import ./game { Game }
import ./play
import ./progress { Progress }

live slot = storage.slot("snails-in-the-mailbox", Progress {}, on.outside_change: play.catch_up())
pub live latest = @slot.value

// Returns false if another tab has got there first, whose game then takes this one's place.
pub fn record_move(from: Game, to: Game) -> Bool { @slot.change(it => it.save_move(from, to)) }

pub fn record_visit(id: Str) { @slot.change(it => it.last_village = id) }
