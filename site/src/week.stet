// The calendar: what each day brings, and a stamp for each that's been won.
import icons { Icon }
import ./game { Game, Report }
import ./snail { SnailIcon }
import ./village { Day }
import ./wording

pub view Week(game: Game, on.open: Int) {
  <ol id="week" class="week" aria-label="The week">
    for number, day in game.village.days key number {
      won: read Report? = game.reports.get(number)
      words = won.map(report => wording.stamp(report)) else wording.forecast(day)
      <li aria-current={if number == game.reports.size { "step" } else { none }}>
        <button
          class="plain day"
          aria-label="{village.weekday(number)}: {words}"
          aria-haspopup="dialog"
          data-tip={words}
          on.click={on.open(number)}
        >
          <b>{village.weekday(number)[..3]}</b>
          if won is some(report) {
            <Stamp report={report} has_tip={false}/>
          } else {
            <Forecast day={day}/>
          }
        </button>
      </li>
    }
  </ol>
}

view Forecast(day: Day) {
  <span class="forecast">
    <span><Icon name={icons.house}/>{day.houses}</span>
    <span><SnailIcon number={day.appetite - 1}/>{day.appetite}</span>
  </span>
}

// A stamp's face value is the number of renames that its day took. One that's on a button leaves
// the tooltip and the focus to that.
pub view Stamp(report: Report, has_tip: Bool = true) {
  words = wording.stamp(report)

  <span
    class="stamp"
    class.gold={report.is_gold()}
    role="img"
    aria-label={words}
    data-tip={if has_tip { words } else { none }}
    tabindex={if has_tip { 0 } else { none }}
  >
    if report.is_gold() { "★" }
    {report.renames}
  </span>
}
