// The latest round of mail, and how much of it has played out.
import widgets/toasts
import ./game { Game }
import ./play
import ./post { Envelope }
import ./residents
import ./workbench

// The envelopes set off this far apart, and each takes this long. The styles keep the same time.
pub const gap_ms = 320
const journey = 2200ms

// The game as it stood when the mail was sent.
var sent: Game? = none
var is_dismissed = false

pub live envelopes = if @sent is some(game) { send_from(game) } else { [] }

// Another tab may change the game, and then this round no longer speaks for it.
pub live is_open = not @is_dismissed and @sent == play.current
pub live is_playing = @is_open and play_out.running

// The houses that were mixed up today, for as long as both keep the names that did it.
pub live mix_ups = if @sent is some(game) and game.is_same_day(play.current) {
  post.collisions(@envelopes).filter(((a, b)) => is_unchanged(a) and is_unchanged(b))
} else {
  []
}

// Without this, the round would open again if the game ever came back to the same signs.
task dismiss_when_stale {
  restart on @is_open

  if not @is_open { @is_dismissed = true }
}

fn send_from(game: Game) -> List<Envelope> {
  post.send_round(
    game.addresses() else panic("mail is only sent to named houses"),
    game.day_plan().appetite,
  )
}

fn is_unchanged(house: Int) -> Bool { play.current.signs[house] == @envelopes[house].address }

pub fn send() {
  if play.current.signs.find(none) is some(bare) {
    workbench.pick(bare)
    toasts.show("There’s no sign yet for {residents.of(bare).title}. Every house needs a name.")
    return
  }

  workbench.highlight(none)
  @sent = play.current
  @is_dismissed = false
  if not Window.matches_media("(prefers-reduced-motion: reduce)") { play_out() }
}

action play_out() {
  restart if running

  await sleep(Duration.from_ms(gap_ms * @envelopes.size) + journey)
}

pub fn skip() { play_out.stop() }

// Goes back to the sign shop, at this house.
pub fn return_to(house: Int) {
  @is_dismissed = true
  workbench.pick(house)
}
