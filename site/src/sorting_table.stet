// The envelopes of a round, with their holes and what became of each.
import icons { Icon }
import ./game { Report }
import ./names
import ./outlook
import ./play
import ./post { Envelope }
import ./residents
import ./round
import ./snail { SnailIcon }
import ./snails
import ./travel
import ./village
import ./week { Stamp }
import ./wording
import ./workbench

pub view SortingTable() {
  live delivered = round.envelopes.count(envelope => envelope.is_delivered())

  <header class="desk-heading">
    <h2>"{village.weekday(play.current.day())}’s mail"</h2>
    if not round.is_playing {
      <p class="outcome">
        "{@delivered} of {round.envelopes.size} delivered"
        if play.report is some(report) { <Stamp report={report}/> }
      </p>
    }
  </header>
  <ul class="envelopes" class.playing={round.is_playing}>
    for envelope in round.envelopes key envelope.house {
      <li
        class.lost={not envelope.is_delivered()}
        style.--delay="{envelope.house * round.gap_ms}ms"
      >
        <Front envelope={envelope}/>
        <Verdict envelope={envelope}/>
      </li>
    }
  </ul>
  <Choices/>
}

view Front(envelope: Envelope) {
  <div class="envelope" role="img" aria-label={envelope.remains()}>
    for place in names.places {
      <span class="place" class.eaten={snails.eats(envelope.bite, place)} style.--place={place}>
        <span class="ink">"{Char(envelope.address.letters[place])}"</span>
      </span>
    }
    <span class="postage" style.background-color={residents.of(envelope.house).roof}></span>
    <span class="diner">
      <SnailIcon number={envelope.house % play.current.day_plan().appetite}/>
    </span>
  </div>
}

view Verdict(envelope: Envelope) {
  <p class="verdict">
    if envelope.is_delivered() {
      <Icon name={icons.check}/>
      "{envelope.address.text()}, to {residents.of(envelope.house).title}"
    } else {
      <Icon name={icons.x}/>
      <span class="doubts">
        <b>"For {residents.of(envelope.house).title}"</b>
        for at, candidate in wording.candidates(envelope, round.envelopes) key at {
          <span>"{candidate}?"</span>
        }
      </span>
    }
  </p>
}

view Choices() {
  live first_lost = round.envelopes.find_where(envelope => not envelope.is_delivered())
  live tomorrow = play.current.day() + 1

  <footer class="toolbar">
    if round.is_playing {
      <button class="ghost" autofocus on.click={round.skip()}>
        <Icon name={icons.fast_forward}/>"Skip"
      </button>
    } else if @first_lost is some(house) {
      <button class="primary" autofocus on.click={round.return_to(house)}>
        "Back to the signs"
      </button>
    } else if play.report is some(report) {
      <Prospects report={report}/>
      <button class="ghost" on.click={round.return_to(workbench.house)}>"Keep working"</button>
      <button class="primary" aria-describedby="prospects" autofocus on.click={play.finish_day()}>
        if @tomorrow < play.current.village.days.size {
          "On to {village.weekday(@tomorrow)}"
        } else {
          "Finish the week"
        }
        <Icon name={icons.arrow_right}/>
      </button>
    }
  </footer>
}

// What moving on with these signs would do to the week.
view Prospects(report: Report) {
  live new_outlook = outlook.after(travel.plan, play.days_won + [report])
  live cost = @new_outlook - play.week_outlook

  <p id="prospects" class="prospects" class.costly={@cost > 0}>
    <b>"Outlook {@new_outlook}, cost {@cost}. "</b>
    {wording.prospects(@new_outlook, @cost)}
  </p>
}
