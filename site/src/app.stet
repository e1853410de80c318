import icons { Icon }
import widgets/dialog
import widgets/toasts
import widgets/tooltips
import ./advice
import ./county_map { CountyMap }
import ./day_page { DayPage }
import ./delivery_marks { DeliveryMarks }
import ./finale { Finale }
import ./help { Help }
import ./play
import ./postmistress { Figures, Mood, Postmistress }
import ./round
import ./scene { Scene }
import ./sign_shop { SignShop }
import ./snail { SnailIcon }
import ./sorting_table { SortingTable }
import ./week { Week }
import ./wording
import ./workbench

// The day of the calendar that the player is looking at.
var opened: Int? = none

view Page() {
  live morning = (play.current.village.id, play.current.reports.size)

  // On a phone, the picture and the desk don't fit on the screen together.
  task show_new_day {
    restart on @morning

    Window.scroll_into_view("week")
  }

  task show_round {
    run while round.is_open

    Window.scroll_into_view("desk")
  }

  <div class="page light">
    <Masthead/>
    <main>
      <Outdoors/>
      <section id="desk" class="desk" tabindex="-1">
        if play.current.is_over() {
          <Finale on.open={@opened = value}/>
        } else if round.is_open {
          <SortingTable/>
        } else {
          <SignShop/>
        }
      </section>
    </main>
    if @opened is some(day) { <DayPage day={day} on.close={@opened = none}/> }
    <dialog.ConfirmDialog/>
    <tooltips.Tooltips/>
    <toasts.ToastList/>
  </div>
}

view Masthead() {
  var is_choosing = false
  var is_asking = false

  <header class="masthead">
    <h1><SnailIcon/>"Snails in the Mailbox"</h1>
    <button aria-haspopup="dialog" on.click={@is_choosing = true}>
      <Icon name={icons.signpost}/>
      {play.current.village.title}
      <Icon name={icons.chevron_down}/>
    </button>
    <button on.click={@is_asking = true}>
      <Icon name={icons.circle_question_mark}/>"How to play"
    </button>
  </header>
  if @is_asking { <Help on.close={@is_asking = false}/> }
  if @is_choosing { <CountyMap on.close={@is_choosing = false}/> }
}

view Outdoors() {
  live remark = current_remark()

  <div class="outdoors">
    <Week game={play.current} on.open={@opened = value}/>
    <div class="frame">
      <Scene
        game={play.current}
        selected={if round.is_open or play.current.is_over() { none } else { workbench.house }}
        on.pick={round.return_to(value)}
      >
        <DeliveryMarks/>
      </Scene>
    </div>
    if not play.current.is_over() {
      <Figures game={play.current} par={play.par} outlook={play.week_outlook}/>
    }
    <Postmistress mood={@remark.0} words={@remark.1}/>
  </div>
}

fn current_remark() -> (Mood, Text) {
  if play.current.is_over() { return (:delighted, wording.farewell(play.first_costly_day)) }
  if not round.is_open {
    return (
      :calm,
      advice.hint.map(hint => wording.advice(hint))
        else wording.morning_news(play.current, play.par),
    )
  }

  if round.is_playing { return (:calm, "Let’s see what the snails have left me…") }
  if round.envelopes.first_where(envelope => not envelope.is_delivered()) is some(lost) {
    return (:cross, wording.lament(lost, round.envelopes, play.current.day_plan().appetite))
  }

  (:delighted, wording.praise(play.report else panic("a round with no lost mail wins the day")))
}
