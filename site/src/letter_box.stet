// The box of letters that the signs are made from.
import ./names { Letter, Name }

// A count goes below zero if the signs ask for more of a letter than there are.
pub type LetterBox { counts: [Int; 26] }

pub fn LetterBox.new() -> LetterBox {
  claim every letter: Letter { result.count(letter) == 0 }

  LetterBox { counts: [0; 26] }
}

pub fn LetterBox.count(self, letter: Letter) -> Int { @counts[letter - 'A'] }

pub fn LetterBox.size(self) -> Int { @counts.sum() }

pub fn LetterBox.add(edit self, letters: [Letter]) {
  claim every letter: Letter {
    @count(letter) == old @count(letter) + letters.count(added => added == letter)
  }

  for letter in letters { @counts[letter - 'A'] += 1 }
}

// Returns what would be left after making a sign.
pub fn LetterBox.without(self, name: Name) -> LetterBox {
  claim every letter: Letter { result.count(letter) == @count(letter) - name.count(letter) }

  var rest = copy self
  for place in names.places { rest.counts[name.letters[place] - 'A'] -= 1 }

  rest
}

// Counts how many of a letter are hanging on these signs. A house that has no sign is none.
pub spec fn hanging(signs: [Name?], letter: Letter) -> Int {
  signs.sum(sign => if sign is some(name) { name.count(letter) } else { 0 })
}

// Returns what would be left after making all of these signs.
pub fn LetterBox.after(self, signs: [Name?]) -> LetterBox {
  claim every letter: Letter {
    result.count(letter) == @count(letter) - hanging(signs, letter)
  }

  var rest = copy self
  for sign in signs {
    if sign is some(name) { rest = rest.without(name) }
  }

  rest
}

// Whether there are enough letters to make all of these signs at once.
pub fn LetterBox.covers(self, signs: [Name?]) -> Bool {
  claim result == every letter: Letter { hanging(signs, letter) <= @count(letter) }

  @after(signs).counts.all(count => count >= 0)
}

pub fn LetterBox.can_make(self, name: Name) -> Bool {
  claim result == every letter: Letter {
    name.count(letter) == 0 or name.count(letter) <= @count(letter)
  }

  name.letters.all(letter => name.count(letter) <= @count(letter))
}

// Returns every name that could be made from the box, in alphabetical order.
pub fn LetterBox.choices(self) -> List<Name> {
  claim every name: Name {
    result.has(name) == (names.all.has(name) and @can_make(name))
  }

  names.all.filter(name => @can_make(name))
}

// Returns the letters that would have to be added to make all of these names, with repeats.
pub fn LetterBox.lacks(self, wanted: [Name]) -> List<Letter> {
  rest = @after(wanted.map(name => some(name)))
  names.alphabet.flat_map(letter => List.filled(max(-rest.count(letter), 0), letter))
}

// Reads capitals that are written in the source.
pub fn letters_of(text: Str) -> List<Letter> { text.bytes.map(byte => Letter(byte)) }
