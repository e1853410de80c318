test "the list is in capitals and in order, with no name twice" {
  expect all.size > 1000
  expect all.all(name => name.letters.all(letter => letter is 'A'..='Z'))
  for at in 1..all.size { expect all[at - 1].text() < all[at].text() }
}

test "the names are just the words of the list" {
  expect all.map(name => name.text()) == list.words().list().map(word => word.utf8_lossy())
}

test "every name is found by its own spelling" {
  for name in all { expect find(name.text()) == name }
}

test "nothing else is found" {
  expect find(each("", "HEDG", "HEDGES", "hedge", "ZZZZZ", "HÉDG")) is none
}

fn distance(words: Str) -> Int {
  pair = listed(words)
  pair[0].distance(pair[1])
}

expect distance("HEDGE HEDGE") == 0
expect distance("HEDGE LEDGE") == 1
expect distance("HEDGE LODGE") == 2

// A letter only counts as shared if it's in the same place.
expect distance("LEAST STALE") == 4
expect distance("SPEAR PEARS") == 5
