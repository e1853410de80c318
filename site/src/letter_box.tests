fn box_of(text: Str) -> LetterBox {
  var box = LetterBox()
  box.add(letters_of(text))
  box
}

fn name(text: Str) -> Name { names.listed(text)[0] }

test "a box offers just the names that it can spell" {
  expect box_of("AELPP").choices() == names.listed("APPLE")
  expect box_of("AELST").choices() == names.listed("LEAST SLATE STALE TALES")
  expect LetterBox().choices().is_empty()
}

test "a double letter takes two from the box" {
  expect not box_of("AELPX").can_make(name("APPLE"))
  expect box_of("AELPX").lacks([name("APPLE")]) == letters_of("P")
  expect box_of("AL").lacks([name("APPLE")]) == letters_of("EPP")
}

test "signs can't share a letter" {
  box = box_of("HLEEEDDGG")
  expect box.covers([name("HEDGE"), none])
  expect box.covers([none, name("LEDGE")])
  expect not box.covers([name("HEDGE"), name("LEDGE")])
  expect box.after([name("HEDGE"), none]) == box_of("LEDG")
}

test "a name is offered just when the box covers it" (letters: List<Letter>) {
  var box = box_of("AERST")
  box.add(letters)
  expect box.choices() == names.all.filter(it => box.covers([it]))
}
