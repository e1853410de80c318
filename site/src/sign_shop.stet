// Where the player makes a sign for the house that's picked.
import icons { Icon }
import ./address_book { AddressBook }
import ./letter_box { LetterBox }
import ./name_picker { NamePicker }
import ./names { Name }
import ./play
import ./residents

pub view SignShop() {
  live box = play.current.spare_for(play.house)

  <header class="shop-heading">
    <h2>"A sign for {residents.of(play.house).title}"</h2>
    <button
      class="ghost small"
      disabled={play.current.signs[play.house] is none}
      on.click={play.set_sign(none)}
    >
      <Icon name={icons.arrow_down_to_line}/>
      "Take it down"
    </button>
  </header>
  <Tray box={@box} sign={play.shown_signs[play.house]}/>
  <div class="bench">
    <AddressBook/>
    <NamePicker key={play.house} box={@box}/>
  </div>
}

// The letters that are on this house's sign leave their outlines behind.
view Tray(box: LetterBox, sign: Name?) {
  live left = box.after([sign])

  <div class="tray" role="group" aria-label="The letter box">
    for letter in names.alphabet {
      for number in 0..box.count(letter) {
        is_taken = number >= @left.count(letter)
        <span class="tile" class.gap={is_taken} aria-hidden={is_taken}>"{Char(letter)}"</span>
      }
    }
  </div>
}
