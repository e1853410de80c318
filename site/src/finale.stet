// The end of a week: its stamps, its score and where to go next.
import icons { Icon }
import widgets/toasts
import ./play
import ./questions
import ./saves
import ./travel
import ./village
import ./week { Stamp }
import ./wording

pub view Finale(on.open: Int) {
  live game = play.current
  live score = @game.renames_so_far()
  live best = saves.latest.best_scores.get(@game.village.id) else @score
  live next = travel.villages.first_where(it => not saves.latest.best_scores.has(it.id))

  <div class="certificate">
    <p class="issuer">"From the Post Office, with thanks"</p>
    <h2>"{@game.village.title} gets its mail"</h2>
    <ol class="album">
      for day, report in @game.reports key day {
        <li>
          <button class="plain" aria-haspopup="dialog" on.click={on.open(day)}>
            <span class="mount"><Stamp report={report} has_tip={false}/></span>
            {village.weekday(day)[..3]}
            <span class="cost" class.costly={play.costs[day] > 0}>"cost {play.costs[day]}"</span>
          </button>
        </li>
      }
    </ol>
    <p class="score"><b>{@score}</b>" {if @score == 1 { "rename" } else { "renames" }} all week"</p>
    <p class="records">
      "Your best is {@best}. A perfect week takes {@game.village.perfect_score()}."
    </p>
    if play.first_costly_day is some(day) {
      <button class="second-try" on.click={await questions.ask_to_go_back(day)}>
        <Icon name={icons.history}/>"Go back to {village.weekday(day)}"
      </button>
    }
  </div>
  <footer class="toolbar">
    <button class="ghost" on.click={await questions.ask_to_start_again()}>
      <Icon name={icons.rotate_ccw}/>"Play again"
    </button>
    <button class="ghost" on.click={copy_result()}>
      <Icon name={icons.share_2}/>"Copy result"
    </button>
    if @next is some(plan) {
      <button class="primary" on.click={travel.visit(plan)}>
        "Next village"<Icon name={icons.arrow_right}/>
      </button>
    }
  </footer>
}

action copy_result() {
  skip if running

  if await Clipboard.write(wording.postcard(play.current)) {
    toasts.show("Copied. It gives no names away.", kind: :success)
  } else {
    toasts.show("This browser wouldn’t copy it.", kind: :error)
  }
}
