import ./village { HouseCount }

fn round(words: Str, appetite: Appetite) -> List<Text> {
  send_round(names.listed(words), appetite)
    .map(it => "{it.remains()} {it.matches.map(n => "{n}").join(",")}")
}

test "look-alikes collide, and their neighbor still gets its mail" {
  expect round("HEDGE OTTER LEDGE", 1) == ["?EDGE 0,2", "?TTER 1", "?EDGE 0,2"]
}

test "names need one more difference than the snails can eat" {
  signs = names.listed("HEDGE LODGE")
  expect is_certain(signs, 1)
  expect not is_certain(signs, 2)
}

test "two houses with one name never get their mail" {
  expect round("OTTER OTTER", 1) == ["?TTER 0,1", "?TTER 0,1"]
}

test "the same letters in other places are no trouble" {
  expect is_certain(names.listed("SPEAR PEARS"), 4)
}

expect send_round([], 2).is_empty()

test "an envelope lists every house that it could mean, even in the largest village" {
  expect round("STARE SPARE SPORE STORE STORK START SLATE SHORE SHARE SPORT", 4)
    == List.filled(10, "S???? 0,1,2,3,4,5,6,7,8,9")
}

// These are alike enough that any few of them are likely to collide.
const look_alikes = names.listed("STARE SPARE SPORE STORE STORK START SLATE PLATE PLANT OTTER")

type Pick = Int where 0 <= it < 10

// Tries every way to blank out some letters, working on plain text.
fn can_be_mistaken(address: Text, other: Text, holes: Int) -> Bool {
  if address == other { return true }
  if holes == 0 { return false }
  places.any(at => can_be_mistaken(blank(address, at), blank(other, at), holes - 1))
}

fn blank(word: Text, at: Int) -> Text { "{word[..at]}_{word[at + 1..]}" }

test "an envelope fails just when trying every bite finds a mix-up" (
  picks: [Pick; 4],
  appetite: Appetite,
) {
  signs = picks.map(pick => look_alikes[pick])
  for house, envelope in send_round(signs, appetite) {
    rivals = signs.count(sign => can_be_mistaken(signs[house].text(), sign.text(), appetite)) - 1
    expect envelope.is_delivered() == (rivals == 0)
    expect envelope.remains().bytes.count(letter => letter == '?') == appetite
  }
}

// Returns each way to eat this many letters of a word, from a place onward.
fn bitten(word: Text, holes: Int, from: Int = 0) -> List<Text> {
  if holes == 0 { return [word] }
  var ways = List<Text>()
  for at in from..5 {
    ways += bitten("{word[..at]}?{word[at + 1..]}", holes - 1, from: at + 1)
  }

  ways
}

fn mismatches(remains: Text, word: Text) -> Int {
  [0, 1, 2, 3, 4].count(at => remains[at] != '?' and remains[at] != word[at])
}

// Lower is worse: first the letters that rule out the nearest neighbor, then how many are that
// near.
fn legibility(remains: Text, neighbors: [Text]) -> (Int, Int) {
  fewest = neighbors.map(word => mismatches(remains, word)).min() else 0
  (fewest, -neighbors.count(word => mismatches(remains, word) == fewest))
}

test "each envelope has the worst holes that plain text allows, and lists what fits them" (
  picks: [Pick; 10],
  houses: HouseCount,
  appetite: Appetite,
) {
  signs = picks[..houses].map(pick => look_alikes[pick])
  words = signs.map(name => name.text())
  for house, envelope in send_round(signs, appetite) {
    neighbors = words[..house] + words[house + 1..]
    ways = bitten(words[house], appetite)
    remains = envelope.remains()
    expect ways.has(remains)
    expect ways.all(way => legibility(remains, neighbors) <= legibility(way, neighbors))
    for other, word in words {
      expect envelope.matches.has(other) == (mismatches(remains, word) == 0)
    }
  }
}

test "a mix-up is listed once, even if only one of its two envelopes shows it" {
  // The snails spoil STARE's envelope at its end, where they muddle three houses.
  words = "STARE SPARE START STARK OTTER"
  expect round(words, 1)[..2] == ["STAR? 0,2,3", "S?ARE 0,1"]
  expect collisions(send_round(names.listed(words), 1)) == [(0, 2), (0, 3), (0, 1), (2, 3)]
}
