// The sentences that depend on how the game stands.
import ./letter_box { LetterBox }
import ./names { Letter }

// Joins words as in "A, B and C".
pub fn in_a_list(words: [Text], last_join: Str = "and") -> Text {
  last = words.last() else return ""
  if words.size == 1 { last } else { "{words[..words.size - 1].join(", ")} {last_join} {last}" }
}

const numbers: List<Text> = [
  "no", "one", "two", "three", "four", "five", "six", "seven", "eight", "nine", "ten",
]

// Writes a count as in "one letter" or "two letters".
pub fn counted(count: Int, noun: Str, plural_ending: Str = "s") -> Text {
  "{numbers.get(count) else "{count}"} {noun}{if count == 1 { "" } else { plural_ending }}"
}

// Writes letters as in "one A and two E’s".
fn tally(letters: [Letter]) -> Text {
  kinds = names.alphabet.filter(letter => letters.has(letter))
  in_a_list(
    kinds.map(kind => counted(letters.count(it => it == kind), "{Char(kind)}", plural_ending: "’s"))
  )
}

// Explains why the box offers no name that starts with what was typed.
pub fn why_no_names(box: LetterBox, start: Str) -> Text {
  if start.is_empty() {
    return "These letters don't spell a name. Take down another sign for more."
  }

  if names.find(start) is some(name) {
    return "To spell {start}, the box is short of {tally(box.lacks(name))}."
  }

  if start.char_count() >= names.length { return "{start} isn't on the list of names." }
  "No name that the box can spell starts with {start}."
}
