import widgets/toasts
import widgets/tooltips
import ./delivery_marks { DeliveryMarks }
import ./play
import ./postmistress { Figures, Mood, Postmistress }
import ./round
import ./scene { Scene }
import ./sign_shop { SignShop }
import ./sorting_table { SortingTable }
import ./week { Week }
import ./wording

view Page() {
  <div class="page light">
    <header class="masthead"><h1>"Snails in the Mailbox"</h1></header>
    <main>
      <Outdoors/>
      <section class="desk" tabindex="-1">
        if round.is_open { <SortingTable/> } else { <SignShop/> }
      </section>
    </main>
    <tooltips.Tooltips/>
    <toasts.ToastList/>
  </div>
}

view Outdoors() {
  live remark = current_remark()

  <div class="outdoors">
    <Week game={play.current}/>
    <div class="frame">
      <Scene
        game={play.current}
        selected={if round.is_open { none } else { play.house }}
        on.pick={round.return_to(value)}
      >
        <DeliveryMarks/>
      </Scene>
    </div>
    <Figures game={play.current} par={play.par}/>
    <Postmistress mood={@remark.0} words={@remark.1}/>
  </div>
}

fn current_remark() -> (Mood, Text) {
  if not round.is_open { return (:calm, wording.morning_news(play.current, play.par)) }
  if round.is_playing { return (:calm, "Let’s see what the snails have left me…") }
  if round.envelopes.first_where(envelope => not envelope.is_delivered()) is some(lost) {
    return (:cross, wording.lament(lost, round.envelopes, play.current.today().appetite))
  }

  (:delighted, wording.praise(play.report else panic("a round with no lost mail wins the day")))
}
