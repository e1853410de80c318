// The names that a house may have. They all come from the list in names.txt.

pub const length = 5

// A position in a name, counted from 0.
pub type Place = Int where 0 <= it < length

pub const places: [Place; 5] = [0, 1, 2, 3, 4]

pub type Letter = u8 where 'A' <= it <= 'Z'

pub const alphabet: List<Letter> = List.filled_by(26, at => Letter(u8(at) + 'A'))

// Only this file can make a Name, and it makes them only from the list.
pub type Name { pub readonly letters: [Letter; 5] }

const list: [u8] = embed "names.txt"

// Every name, in alphabetical order.
pub const all: List<Name> = list.words().list().map(word => from_word(word))

fn from_word(word: [u8]) -> Name {
  [a, b, c, d, e] = word else panic("a name has five letters")
  Name { letters: [a, b, c, d, e] }
}

// Finds the name that's spelled this way, in capitals.
pub fn find(text: Str) -> Name? {
  claim if result is some(name) { all.has(name) }

  all.first_where(name => name.is_spelled(text.bytes))
}

// Returns the names in a line of words that's written in the source.
pub fn listed(words: Str) -> List<Name> {
  words.words().list().map(word => find(word) else panic("{word} isn't on the list"))
}

fn Name.is_spelled(self, word: [u8]) -> Bool {
  word.size == length and places.all(place => @letters[place] == word[place])
}

pub fn Name.text(self) -> Text {
  claim result.size == length and every place: Place { result[place] == @letters[place] }

  @letters.map(letter => u8(letter)).utf8_lossy()
}

pub fn Name.count(self, letter: Letter) -> Int {
  claim result == @letters.count(own => own == letter)

  places.count(place => @letters[place] == letter)
}

// Counts the places at which two names have different letters.
pub fn Name.distance(self, other: Name) -> Int {
  places.count(place => @letters[place] != other.letters[place])
}

pub fn Name.shared_places(self, other: Name) -> List<Place> {
  places.filter(place => @letters[place] == other.letters[place])
}
