// The villages that the player can go to, and the one that this tab is in.
import time
import ./county
import ./daily
import ./play
import ./saves
import ./village { Village }

// The date is read once, so the village of the day doesn't change under a player at midnight.
pub var todays_date = time.date(Clock.now() + 1m * Window.utc_offset_minutes())
pub live villages = county.villages + [daily.village_for(@todays_date)]

// Each tab stays in its own village, and opens in the one that was last visited or played. If that
// was an earlier village of the day that's finished or was only looked at, today's takes its place.
pub var plan: Village = @villages.first_where(it => it.id == saves.latest.last_village)
  else saves.latest.unfinished_daily(saves.latest.last_village)
  else @villages[@villages.size - 1]

pub fn visit(destination: Village) {
  @plan = destination
  saves.record_visit(destination.id)
  play.catch_up()
}
