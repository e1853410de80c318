// Returns the first of these names, after the snails have been at it.
fn eaten(words: Str, appetite: Appetite) -> Text {
  signs = names.listed(words)
  bite = worst_bite(signs, 0, appetite)
  places.map(place => if eats(bite, place) { '_' } else { signs[0].letters[place] }).utf8_lossy()
}

test "the snails eat the letters that tell two houses apart" {
  expect eaten("HEDGE OTTER LEDGE", 1) == "_EDGE"
  expect eaten("STORE OTTER STORK", 1) == "STOR_"
  expect eaten("SLATE OTTER SPITE", 2) == "S__TE"
}

test "when they can't confuse two houses, they come as close as they can" {
  expect eaten("SLATE OTTER SPITE", 1) == "S_ATE"
}

test "they muddle three houses sooner than two" {
  expect eaten("STARE SPARE START STARK", 1) == "STAR_"
}

test "they eat their fill even in a village of one house" { expect eaten("HEDGE", 3) == "___GE" }
