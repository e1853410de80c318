// The calendar: what each day brings, and a stamp for each that's been won.
import icons { Icon }
import ./game { Game, Report }
import ./snail { SnailIcon }
import ./village { Day }

pub view Week(game: Game) {
  <ol id="week" class="week" aria-label="The week">
    for number, day in game.village.days key number {
      <li aria-current={if number == game.reports.size { "step" } else { none }}>
        <b>{village.weekday(number)[..3]}</b>
        if game.reports.get(number) is some(report) {
          <Stamp report={report}/>
        } else {
          <Forecast day={day}/>
        }
      </li>
    }
  </ol>
}

view Forecast(day: Day) {
  words = "{day.houses} houses, {day.appetite.with_noun("snail", "snails")}"

  <span class="forecast" role="img" aria-label={words} data-tip={words} tabindex="0">
    <span><Icon name={icons.house}/>{day.houses}</span>
    <span><SnailIcon number={day.appetite - 1}/>{day.appetite}</span>
  </span>
}

// A stamp's face value is the number of renames that its day took.
pub view Stamp(report: Report) {
  words = "{if report.is_gold() { "Gold" } else { "Red" }} stamp, {report.renames.with_noun("rename", "renames")}"

  <span
    class="stamp"
    class.gold={report.is_gold()}
    role="img"
    aria-label={words}
    data-tip={words}
    tabindex="0"
  >
    if report.is_gold() { "★" }
    {report.renames}
  </span>
}
