// The dialog that a day of the calendar opens.
import icons { Icon }
import widgets/dialog
import ./game { Report }
import ./outlook
import ./play
import ./questions
import ./residents
import ./snail { SnailIcon }
import ./tiles { Tiles }
import ./travel
import ./village { Day }
import ./week { Stamp }
import ./wording

pub view DayPage(day: Int, on.close) {
  action go_back() {
    skip if running

    if await questions.ask_to_go_back(day) { await on.close() }
  }

  <dialog.Dialog class="day-page" aria-labelledby="day-title" on.close={on.close()}>
    <h2 id="day-title" tabindex="-1" autofocus>{village.weekday(day)}</h2>
    if play.days_won.get(day) is some(report) {
      <WonDay day={day} report={report}/>
    } else {
      <ComingDay day={travel.plan.days[day]}/>
    }
    <footer>
      if day < play.days_won.size {
        <button class="ghost" on.click={go_back()}>
          <Icon name={icons.history}/>"Go back to {village.weekday(day)}"
        </button>
      }
      <button on.click={on.close()}>"Close"</button>
    </footer>
  </dialog.Dialog>
}

view WonDay(day: Int, report: Report) {
  live cost = outlook.cost(travel.plan, play.days_won, day)
  live renames = play.current.renames_on(day)

  <dl class="facts">
    <div><dt>"Stamp"</dt><dd><Stamp report={report}/></dd></div>
    <div><dt>"Par"</dt><dd>{report.par}</dd></div>
    <div><dt>"Cost"</dt><dd>{@cost}</dd></div>
  </dl>
  <h3>"The signs that won it"</h3>
  <ul class="won-signs">
    for house, name in report.signs key house {
      <li><span>{residents.of(house).label()}</span><Tiles name={name}/></li>
    }
  </ul>
  <h3>"Renames"</h3>
  <ul class="renames">
    for rename in @renames key rename.house { <li>{wording.rename(rename)}</li> }
    if @renames.is_empty() { <li>"Nobody was renamed."</li> }
  </ul>
}

view ComingDay(day: Day) {
  <dl class="facts">
    <div><dt>"Houses"</dt><dd><Icon name={icons.house}/>{day.houses}</dd></div>
    <div><dt>"Snails"</dt><dd><SnailIcon number={day.appetite - 1}/>{day.appetite}</dd></div>
  </dl>
  <h3>"Letters that arrive in the morning"</h3>
  <p class="arrivals">
    for at, letter in day.letters.sorted() key at { <span class="tile">"{Char(letter)}"</span> }
    if day.letters.is_empty() { "None" }
  </p>
}
