fn round(words: Str, appetite: Appetite) -> List<Text> {
  send_round(names.listed(words), appetite)
    .map(it => "{it.remains()} {it.matches.map(n => "{n}").join(",")}")
}

test "look-alikes collide, and their neighbor still gets its mail" {
  expect round("HEDGE OTTER LEDGE", 1) == ["?EDGE 0,2", "?TTER 1", "?EDGE 0,2"]
}

test "names need one more difference than the snails can eat" {
  signs = names.listed("HEDGE LODGE")
  expect is_certain(signs, 1)
  expect not is_certain(signs, 2)
}

test "two houses with one name never get their mail" {
  expect round("OTTER OTTER", 1) == ["?TTER 0,1", "?TTER 0,1"]
}

test "the same letters in other places are no trouble" {
  expect is_certain(names.listed("SPEAR PEARS"), 4)
}

expect send_round([], 2).is_empty()

// These are alike enough that any few of them are likely to collide.
const look_alikes = names.listed("STARE SPARE SPORE STORE STORK START SLATE PLATE PLANT OTTER")

type Pick = Int where 0 <= it < 10

// Tries every way to blank out some letters, working on plain text.
fn can_be_mistaken(address: Text, other: Text, holes: Int) -> Bool {
  if address == other { return true }
  if holes == 0 { return false }
  places.any(at => can_be_mistaken(blank(address, at), blank(other, at), holes - 1))
}

fn blank(word: Text, at: Int) -> Text { "{word[..at]}_{word[at + 1..]}" }

test "an envelope fails just when trying every bite finds a mix-up" (
  picks: [Pick; 4],
  appetite: Appetite,
) {
  signs = picks.map(pick => look_alikes[pick])
  for house, envelope in send_round(signs, appetite) {
    rivals = signs.count(sign => can_be_mistaken(signs[house].text(), sign.text(), appetite)) - 1
    expect envelope.is_delivered() == (rivals == 0)
    expect envelope.remains().bytes.count(letter => letter == '?') == appetite
  }
}
