// Every house's name, lined up so that shared letters show.
import browser
import ./clashes
import ./names { Name }
import ./play
import ./residents
import ./tiles { Tiles }
import ./village
import ./workbench

pub view AddressBook() {
  <ul class="book" aria-label="Address book">
    for house, sign in workbench.shown_signs key house { <Entry house={house} sign={sign}/> }
  </ul>
}

// In a phone's layout, style.css takes away the book's own box, to put the names among its houses.
fn are_names_among_houses() -> Bool {
  book = document.query_selector(".book") else return false
  window.get_computed_style(book).get_property_value("display") == "contents"
}

view Entry(house: Int, sign: Name?) {
  live resident = residents.of(house)
  live is_picked = house == workbench.house
  live compared: (Name, Name)? = match (sign, workbench.shown_signs[workbench.house]) {
    (some(own), some(picked)) if not @is_picked => (own, picked)
    else => none
  }

  live shared = if @compared is some((a, b)) { a.shared_places(b) } else { [] }
  live confused_on = if @compared is some((a, b)) { play.current.day_confused(a, b) } else { none }
  live is_too_alike = sign is some(name)
    and clashes.is_muddled(workbench.shown_signs, house, name, play.current.day_plan().appetite)

  // On a phone the names move to this house, which may take it or them off the screen.
  action pick() {
    restart if running

    workbench.pick(house)
    if not are_names_among_houses() { return }
    await next_draw()
    Window.scroll_into_view("picker")
    Window.scroll_into_view("picked")
  }

  <li style.order={if house <= workbench.house { -1 } else { 1 }}>
    <button
      id={if @is_picked { "picked" } else { none }}
      class="plain entry"
      class.like-picked={@confused_on == play.current.day()}
      class.shows-highlighted={@is_picked and sign != play.current.signs[house]}
      aria-pressed={@is_picked}
      data-resident={@resident.name}
      on.click={pick()}
    >
      <span class="roof" style.background-color={@resident.roof}></span>
      <span class="who">
        {@resident.label()}
        if play.current.is_renamed(house) and play.current.morning[house] is some(former) {
          <small>"was {former.text()}"</small>
        }
      </span>
      <Tiles name={sign} marked={@shared}/>
      <span class="warning-note">
        if @is_too_alike { <span class="too-alike">"Too alike"</span> }
        if @confused_on is some(day) and day > play.current.day() {
          <span>"Fails {village.weekday(day)[..3]}"</span>
        }
      </span>
    </button>
  </li>
}
