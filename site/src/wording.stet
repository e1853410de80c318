// The sentences that depend on how the game stands.
import ./game { Game, Rename, Report }
import ./hints { Hint }
import ./letter_box { LetterBox }
import ./names { Letter, Name }
import ./post { Envelope }
import ./progress { Standing }
import ./residents { Resident }
import ./village { Day }

// Joins words as in "A, B and C".
pub fn in_a_list(words: [Text], last_join: Str = "and") -> Text {
  claim every word in words { result.contains(word) }

  last = words.last() else return ""
  if words.size == 1 { last } else { "{words[..words.size - 1].join(", ")} {last_join} {last}" }
}

const numbers: List<Text> = [
  "no", "one", "two", "three", "four", "five", "six", "seven", "eight", "nine", "ten",
]

// Writes a count as in "one letter" or "two letters".
pub fn counted(count: Int, noun: Str, plural_ending: Str = "s") -> Text {
  "{numbers.get(count) else "{count}"} {noun}{if count == 1 { "" } else { plural_ending }}"
}

// Writes letters as in "one A and two E’s".
fn tally(letters: [Letter]) -> Text {
  kinds = names.alphabet.filter(letter => letters.has(letter))
  in_a_list(
    kinds.map(kind => counted(letters.count(it => it == kind), "{Char(kind)}", plural_ending: "’s"))
  )
}

// Explains why the box offers no name that starts with what was typed.
pub fn why_no_names(box: LetterBox, start: Str) -> Text {
  if start.is_empty() {
    return "These letters don’t spell a name. Take down another sign for more."
  }

  if names.find(start) is some(name) {
    return "To spell {start}, the box is short of {tally(box.lacks([name]))}."
  }

  if start.char_count() >= names.length { return "{start} isn’t on the list of names." }
  "No name that the box can spell starts with {start}."
}

// What the postmistress says at the start of a day.
pub fn morning_news(game: Game, par: Int) -> Text {
  news = if game.day() == 0 { complaint(game) } else { changes(game) }
  "{news} {challenge(par)}"
}

fn complaint(game: Game) -> Text {
  old_signs = game.village.old_signs
  appetite = game.day_plan().appetite
  for at, a in old_signs {
    if old_signs[at + 1..].first_where(b => post.are_confusable(a, b, appetite)) is some(b) {
      return "{a.text()} or {b.text()}? The snails eat {counted(appetite, "letter")} from every envelope, and I’m tired of guessing! Give each house a name that I can’t mistake, then send the mail."
    }
  }

  "Give each house a name that I can’t mistake, then send the mail."
}

fn changes(game: Game) -> Text {
  today = game.day_plan()
  var sentences: List<Text> = ["It’s {village.weekday(game.day())}."]
  if game.are_snails_hungrier() {
    sentences.push(
      "It rained all night, and now the snails eat {counted(today.appetite, "letter")}!"
    )
  }

  newcomers = Resident.all[game.village.days[game.day() - 1].houses..today.houses]
  if not newcomers.is_empty() {
    sentences.push("Say hello to {in_a_list(newcomers.map(it => "{it.title}"))}.")
  }

  if not today.letters.is_empty() {
    sentences.push("The sign painter has left us {tally(today.letters)}.")
  }

  sentences.join(" ")
}

fn challenge(par: Int) -> Text {
  if par == 0 {
    "It can be done without renaming anyone."
  } else {
    "It can be done with {counted(par, "rename")}."
  }
}

// Writes a house's name as in "Mrs Dimmock’s HEDGE".
fn with_resident(house: Int, name: Name) -> Text {
  claim result.contains(residents.of(house).title) and result.contains(name.text())

  "{residents.of(house).possessive()} {name.text()}"
}

// Lists the names that an envelope could mean, each with its resident.
pub fn candidates(envelope: Envelope, round: [Envelope]) -> List<Text> {
  // However many collided, none is left out.
  claim every house in envelope.matches { result.has(with_resident(house, round[house].address)) }

  envelope.matches.map(house => with_resident(house, round[house].address))
}

pub fn lament(lost: Envelope, round: [Envelope], appetite: Int) -> Text {
  claim every house in lost.matches { result.contains(with_resident(house, round[house].address)) }

  choices = in_a_list(candidates(lost, round), last_join: "or")
  "“{lost.remains()}” was for {residents.of(lost.house).title}, but it could be {choices}. I won’t guess! Today, any two names have to differ in at least {counted(appetite + 1, "place")}."
}

pub fn praise(report: Report) -> Text {
  if report.is_gold() {
    "Every envelope delivered, and it couldn’t have been done with fewer renames today. That’s a gold stamp!"
  } else if report.renames > report.par {
    "Every envelope delivered! That took {counted(report.renames, "rename")}, though. {challenge(report.par)}"
  } else {
    "Every envelope delivered! We did that one together, so it’s a red stamp."
  }
}

// Says what the outlook and cost of a winning round mean.
pub fn prospects(outlook: Int, cost: Int) -> Text {
  if cost == 0 {
    return "No other signs would leave the week with fewer renames."
  }

  "With these signs the week takes at least {counted(outlook, "rename")}. Other signs could save {numbers.get(cost) else "{cost}"} over the whole week."
}

pub fn farewell(first_costly_day: Int?) -> Text {
  if first_costly_day is some(day) {
    "A whole week, and I never had to guess! {village.weekday(day)} was the first day that cost you something. Other signs then could have saved renames."
  } else {
    "A perfect week! Nobody could have done it with fewer renames. The snails are thinking of moving away."
  }
}

pub fn stamp(report: Report) -> Text {
  color = if report.is_gold() { "Gold" } else { "Red" }
  "{color} stamp, {report.renames.with_noun("rename", "renames")}"
}

pub fn forecast(day: Day) -> Text {
  "{day.houses} houses, {day.appetite.with_noun("snail", "snails")}"
}

pub fn rename(change: Rename) -> Text {
  "{residents.of(change.house).label()}, from {change.from.text()} to {change.to.text()}"
}

// A result to share, which spoils nothing.
pub fn postcard(game: Game) -> Text {
  stamps = game.reports.map(report => if report.is_gold() { "🟨" } else { "🟥" }).join("")
  score = game.renames_so_far().with_noun("rename", "renames")
  edition = game.village.date().map(date => ", {date}") else ""
  "🐌 Snails in the Mailbox{edition}\n{game.village.title}: {score}\n{stamps}"
}

pub fn standing(how_far: Standing) -> Text {
  match how_far {
    :not_started => "Not started"
    :on_day(day) => "On {village.weekday(day)}"
    :best(score) => "Best: {score.with_noun("rename", "renames")}"
  }
}

pub fn advice(hint: Hint) -> Text {
  match hint {
    :hang(house, name) =>
      "Between you and me, I’d try {name.text()} for {residents.of(house).title}."
    :take_down(house) =>
      "I’d take down the sign for {residents.of(house).title}. Its letters are needed elsewhere."
    :send => "You don’t need my help, dear. Send the mail!"
  }
}
