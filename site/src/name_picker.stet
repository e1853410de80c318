// The names that the box can spell, to click or to type.
import browser
import widgets/combobox
import ./advice
import ./clashes { Clash }
import ./letter_box { LetterBox }
import ./names { Name }
import ./play
import ./village
import ./wording
import ./workbench

// Whether this is a letter of a name that was typed outside the field.
fn is_stray_letter(event: KeyboardEvent) -> Bool {
  if event.target?.as<HTMLInputElement>() is not none { return false }
  is_letter = event.key.size == 1 and event.key[0] is 'a'..='z' | 'A'..='Z'
  is_letter and not (event.ctrl_key or event.meta_key or event.alt_key)
}

pub view NamePicker(box: LetterBox) {
  var typed = ""
  var hovered: Name? = none

  // The list always has an active option, but it only counts once a key has led to it.
  var is_using_keys = false

  live spellable = box.choices()
  live start = @typed.trim().upper_ascii()
  live offered = @spellable.filter(name => name.text().starts_with(@start))
  live list = combobox.choices(@offered, mode: :always_open, on.pick: hang(value))

  // This name is also shown in the address book, and it's the one that Enter hangs.
  live highlighted: Name? = if @hovered is none and @is_using_keys and @list.active is some(at) {
    @offered.get(at)
  } else {
    @hovered
  }

  task show_highlighted {
    restart on @highlighted

    workbench.highlight(@highlighted)
  }

  // The list scrolls by itself for the arrows, but not when typing changes its names.
  task keep_in_sight {
    run while @is_using_keys
    restart on @list.active_id

    @list.reveal_active()
  }

  fn clear() {
    @typed = ""
    @hovered = none
    @is_using_keys = false
  }

  fn hang(name: Name) {
    workbench.set_sign(name)
    clear()
  }

  // The shop's keys are all in these two functions. A letter and Enter work wherever the focus is,
  // since a name can be typed, or pointed at, without clicking the field first.
  fn press_anywhere(event: KeyboardEvent) {
    if event.key == "Enter" and @highlighted is some(name) {
      event.prevent_default()
      hang(name)
    } else if is_stray_letter(event) {
      // The focus has to move at once, so that the field gets this key.
      document.get_element_by_id("name")?.as<HTMLInputElement>()?.focus()
    }
  }

  // Escape and the arrows only work in the field. The list would take Enter too, if it were asked.
  fn press_in_field(event: KeyEvent) {
    if event.key == "Escape" { return clear() }
    if event.key == "Enter" { return }
    has_moved = @is_using_keys and @list.press(event)
    if has_moved or event.key == "ArrowDown" or event.key == "ArrowUp" {
      event.prevent_default()
      @hovered = none
      @is_using_keys = true
    }
  }

  fn listen_to_page() {
    document.on_keydown(event => press_anywhere(event))

    // Moving the focus takes the pointer's highlight away, and so gives Enter back to the page.
    document.on_focusin(_ => @hovered = none)
  }

  <div id="picker" class="picker" on.mount={listen_to_page()}>
    <input
      id="name"
      role="combobox"
      aria-label="Name"
      aria-expanded="true"
      aria-autocomplete="list"
      aria-controls={@list.id}
      aria-activedescendant={if @is_using_keys { @list.active_id } else { none }}
      placeholder="Type or pick a name"
      maxlength="5"
      autocomplete="off"
      autocapitalize="characters"
      spellcheck="false"
      value={edit @typed}
      on.input={
        @list.start_over()
        @hovered = none
        @is_using_keys = not value.is_blank()
      }
      on.keydown={press_in_field(event)}
      on.focus={@is_using_keys = not @start.is_empty()}
      on.blur={@is_using_keys = false}
    />
    <div class="names" on.pointerleave={@hovered = none}>
      // Stet drops the rest of a double click or tap if another control has come under it. Without
      // the key, the same option would stay there with another name in it.
      <combobox.Listbox key={@start} list={@list} popup_label="Names that the box can spell">
        view row(name) {
          <span
            role="presentation"
            class="offer"
            class.highlighted={name == @highlighted}
            class.hinted={advice.hint == :hang(workbench.house, name)}
            class.hung={name == play.current.signs[workbench.house]}
            on.pointermove={@hovered = name}
            // A device may be set to allow a slower double click than Stet does.
            on.click={if event.click_count > 1 { event.stop_propagation() }}
          >
            <span class="name">{name.text()}</span>
            <ClashNote clash={clashes.of(play.current, workbench.house, name)}/>
          </span>
        }
      </combobox.Listbox>
      <p role="status">
        if @offered.is_empty() { {wording.why_no_names(box, @start)} }
      </p>
    </div>
  </div>
}

view ClashNote(clash: Clash) {
  match clash {
    :taken => <small class="clash bad">"✕ Taken"</small>
    :too_alike => <small class="clash bad">"✕ Too alike"</small>
    :fails(day) => <small class="clash later">"Fails {village.weekday(day)[..3]}"</small>
    :clear => <small class="clash">"✓ No clash"</small>
  }
}
