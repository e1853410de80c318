// Who lives in each house, where it stands in the picture, and how it's painted.

pub type Style = thatched | gabled | tall | long

// The houses are built in this order, so a small village sits in the middle of the picture.
pub table Resident | title: Str | x: Int | y: Int | style: Style | wall: Literal | roof: Literal
    | door: Literal {
  dimmock | "Mrs Dimmock" | 312 | 408 | :thatched | "#fff6e3" | "#d9a94e" | "#3f7f8c"
  okoro   | "Mr Okoro"    | 500 | 412 | :gabled   | "#f7dcc6" | "#b9503c" | "#2f5d50"
  patel   | "Dr Patel"    | 688 | 408 | :tall     | "#e6eef2" | "#56708f" | "#d8a028"
  vicar   | "the Vicar"   | 352 | 208 | :tall     | "#e9e0cf" | "#7a6590" | "#8c3b32"
  tibbs   | "Miss Tibbs"  | 538 | 206 | :thatched | "#fbdfe0" | "#a9824a" | "#566fa8"
  ned     | "Old Ned"     | 166 | 212 | :long     | "#f1e6c4" | "#4f8577" | "#a5502f"
  wu      | "Granny Wu"   | 722 | 204 | :gabled   | "#fff1bd" | "#d67a3a" | "#41608a"
  novak   | "Ms Novak"    | 124 | 400 | :gabled   | "#dcebdd" | "#5d6470" | "#c8453a"
  twins   | "the Twins"   | 876 | 404 | :long     | "#fbe8d3" | "#c26a80" | "#3f7f5c"
  captain | "the Captain" | 904 | 192 | :tall     | "#fdfbf4" | "#2f8fb0" | "#b83a30"
}

pub fn of(house: Int) -> Resident { Resident.all[house] }

pub fn Resident.possessive(self) -> Text {
  if self == :twins { "{@title}’" } else { "{@title}’s" }
}

// Returns the title as it's written at the start of a line.
pub fn Resident.label(self) -> Text { @title[..1].upper_ascii() + @title[1..] }
