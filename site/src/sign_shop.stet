// Where the player makes a sign for the house that's picked.
import icons { Icon }
import ./address_book { AddressBook }
import ./letter_box { LetterBox }
import ./name_picker { NamePicker }
import ./names { Name }
import ./play
import ./questions
import ./residents
import ./round
import ./workbench

pub view SignShop() {
  live box = play.current.spare_for(workbench.house)

  <header class="desk-heading">
    <h2>"A sign for {residents.of(workbench.house).title}"</h2>
    <button
      class="ghost small"
      disabled={play.current.signs[workbench.house] is none}
      on.click={workbench.set_sign(none)}
    >
      <Icon name={icons.arrow_down_to_line}/>
      "Take it down"
    </button>
  </header>
  <Tray box={@box} sign={workbench.shown_signs[workbench.house]}/>
  <div class="bench">
    <div class="houses">
      <AddressBook/>
      <p class="key">
        "Pick any house to work on its sign. Colored letters are those that it shares with another, in the same place."
      </p>
    </div>
    <NamePicker key={workbench.house} box={@box}/>
  </div>
  <Toolbar/>
}

// The letters that are on this house's sign leave their outlines behind.
view Tray(box: LetterBox, sign: Name?) {
  live left = box.after([sign])

  <div class="tray" role="group" aria-labelledby="tray-label">
    <span id="tray-label" class="plate">"Letter box"</span>
    for letter in names.alphabet {
      for number in 0..box.count(letter) {
        is_taken = number >= @left.count(letter)
        <span class="tile" class.gap={is_taken} aria-hidden={is_taken}>"{Char(letter)}"</span>
      }
    }
  </div>
}

view Toolbar() {
  <footer class="toolbar">
    <button class="ghost" disabled={not workbench.can_undo} on.click={workbench.undo_change()}>
      <Icon name={icons.undo_2}/>
      "Undo"
    </button>
    <button
      class="ghost"
      disabled={play.current.signs == play.current.morning}
      on.click={workbench.reset_day()}
    >
      <Icon name={icons.sunrise}/>
      "Reset day"
    </button>
    <button class="ghost" on.click={questions.ask_for_hint()}>
      <Icon name={icons.lightbulb}/>
      "Hint"
    </button>
    <button class="primary" on.click={round.send()}>
      <Icon name={icons.mail}/>"Send the mail"
    </button>
  </footer>
}
