// The three moves that can't be undone, each of which asks first.
import widgets/dialog
import ./advice
import ./play
import ./travel
import ./village { weekday }

// Returns false if the player says no.
pub fn ask_to_start_again() -> ignorable Bool {
  is_sure = await dialog.confirm(
    "Start {travel.plan.title} again?",
    detail: "This week’s signs and stamps will go. Your best score stays.",
    accept: "Start again",
    is_destructive: true,
  )
  if is_sure { play.start_week_again() }
  is_sure
}

// Returns false if the player stays.
pub fn ask_to_go_back(day: Int) -> ignorable Bool {
  is_sure = await confirm_on_this_day(
    "Go back to {weekday(day)}?",
    detail: "Its stamp and any later days will go, and so will Undo. Earlier days and your best score stay.",
    accept: "Go back",
    is_destructive: true,
  )
  is_sure and play.go_back(day)
}

pub action ask_for_hint() {
  skip if running

  is_sure = advice.is_free()
    or await confirm_on_this_day(
      "Ask the postmistress?",
      detail: "She’ll give as many hints as you like, but today won’t earn a gold stamp.",
      accept: "Ask her",
    )
  if is_sure { advice.give() }
}

// Another tab may win or take back a day while a question is open. The answer was about a day that
// has then gone, so it counts as no.
fn confirm_on_this_day(
  question: Str,
  detail: Str,
  accept: Str,
  is_destructive: Bool = false,
) -> Bool {
  asked_about = copy play.current
  is_sure =
    await dialog.confirm(question, detail: detail, accept: accept, is_destructive: is_destructive)
  is_sure and play.current.is_same_day(asked_about)
}
