// The dialog in which the player chooses a village.
import widgets/dialog
import ./progress { Standing }
import ./questions
import ./saves
import ./snail { SnailIcon }
import ./travel
import ./village { Village }
import ./wording

pub view CountyMap(on.close) {
  action start_over() {
    skip if running

    if await questions.ask_to_start_again() { await on.close() }
  }

  <dialog.Dialog aria-labelledby="villages-title" on.close={on.close()}>
    <h2 id="villages-title">"Choose a village"</h2>
    <ul class="villages">
      for (plan, standing) in saves.latest.standings(travel.villages, travel.todays_date)
          key plan.id {
        <Signpost
          plan={plan}
          standing={standing}
          on.choose={
            travel.visit(plan)
            on.close()
          }
        />
      }
    </ul>
    <footer>
      <button class="ghost" on.click={start_over()}>"Start this week again"</button>
      <button on.click={on.close()}>"Close"</button>
    </footer>
  </dialog.Dialog>
}

view Signpost(plan: Village, standing: Standing, on.choose) {
  live last_day = plan.days[plan.days.size - 1]

  <li>
    <button class="plain signpost" aria-current={plan.id == travel.plan.id} on.click={on.choose()}>
      <span>
        <b>{plan.title}</b>
        if plan.date() is some(date) {
          <span class="badge">
            if date == travel.todays_date { "Today" } else { "{date}" }
          </span>
        }
        <small class="size">"{plan.days.size} days, {@last_day.houses} houses"</small>
      </span>
      <span class="standing">
        <span class="snails" role="img" aria-label="Up to {@last_day.appetite} snails">
          for number in 0..@last_day.appetite { <SnailIcon number={number}/> }
        </span>
        <small>{wording.standing(standing)}</small>
      </span>
    </button>
  </li>
}
