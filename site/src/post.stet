// Which envelopes arrive once the snails have been at them.
import ./names { Name, Place, places }
import ./snails { Appetite, Bite }

// `matches` has each house that the surviving letters could mean, by its position in the village.
pub data Envelope { house: Size, address: Name, bite: Bite, matches: List<Size> }

pub fn Envelope.is_delivered(self) -> Bool { @matches.size == 1 }

// Returns the address as the postmistress sees it, such as "?EDGE".
pub fn Envelope.remains(self) -> Text {
  places
    .map(place => if snails.eats(@bite, place) { '?' } else { @address.letters[place] })
    .utf8_lossy()
}

// The brief's words: a house matches if it has each surviving letter, in the same position.
spec fn could_mean(address: Name, bite: Bite, sign: Name) -> Bool {
  every place: Place {
    snails.eats(bite, place) or address.letters[place] == sign.letters[place]
  }
}

// Whether snails with this appetite can make one name look like the other.
pub fn are_confusable(a: Name, b: Name, appetite: Appetite) -> Bool {
  claim result == any bite: Bite { snails.holes(bite) <= appetite and could_mean(a, bite, b) }

  a.distance(b) <= appetite
}

// Whether every envelope will arrive, whatever the snails do.
pub fn is_certain(signs: [Name], appetite: Appetite) -> Bool {
  claim result == every a in 0..signs.size {
    every b in 0..signs.size { a == b or not are_confusable(signs[a], signs[b], appetite) }
  }

  for a in 0..signs.size {
    for b in 0..a {
      if are_confusable(signs[a], signs[b], appetite) { return false }
    }
  }

  true
}

// Posts an envelope to one house, and lets the snails do their worst.
pub fn send(signs: [Name], house: Size, appetite: Appetite) -> Envelope {
  require house < signs.size
  claim result.house == house and result.address == signs[house]
  claim snails.holes(result.bite) == appetite

  // The envelope lists just the houses that match it, which always include the right one.
  claim every other: Size {
    result.matches.has(other)
      == (other < signs.size and could_mean(signs[house], result.bite, signs[other]))
  }

  // No envelope goes to the wrong house.
  claim if result.is_delivered() { result.matches[0] == house }

  // The snails never miss a chance, and never spoil an envelope that should have been safe.
  claim result.is_delivered() == every other in 0..signs.size {
    other == house or not are_confusable(signs[house], signs[other], appetite)
  }

  address = signs[house]
  bite = snails.worst_bite(signs, house, appetite)
  matches = matching(signs, address, bite)

  // Only a confusable house can match, and if there is one, the worst bite adds a second match.
  prove every other in 0..signs.size {
    not matches.has(other) or are_confusable(address, signs[other], appetite)
  }

  prove every other in 0..signs.size {
    if other != house and are_confusable(address, signs[other], appetite) { matches.size > 1 }
  } by {
    fills_up(address, signs[other], appetite)
    prove matches.has(house)
  }

  prove matches.has(house)
  prove if matches.size > 1 {
    matches.has(matches[0]) and matches.has(matches[1]) and matches[0] != matches[1]
  }

  Envelope { house, address, bite, matches }
}

// If a small bite would confuse two names, so would one that fills the snails up.
proof fn fills_up(a: Name, b: Name, appetite: Appetite) {
  claim if are_confusable(a, b, appetite) {
    any bite: Bite {
      snails.holes(bite) == appetite and snails.clues(a, bite, b) == 0
    }
  }
}

fn matching(signs: [Name], address: Name, bite: Bite) -> List<Size> {
  claim every house: Size {
    result.has(house) == (house < signs.size and could_mean(address, bite, signs[house]))
  }

  claim every at in 1..result.size { result[at - 1] < result[at] }

  var houses = List<Size>()
  for house, sign in signs {
    if snails.clues(address, bite, sign) == 0 { houses.push(house) }
  }

  houses
}

// Posts an envelope to every house.
pub fn send_round(signs: [Name], appetite: Appetite) -> List<Envelope> {
  claim result.size == signs.size
  claim every house, envelope in result { envelope.house == house }
  claim result.all(envelope => envelope.is_delivered()) == is_certain(signs, appetite)

  List.filled_by(signs.size, house => send(signs, house, appetite))
}

// Returns each pair of houses that an envelope couldn't tell apart, with the earlier house first.
pub fn collisions(envelopes: [Envelope]) -> List<(Int, Int)> {
  var pairs = List<(Int, Int)>()
  for envelope in envelopes {
    for other in envelope.matches {
      pair = (Int(min(envelope.house, other)), Int(max(envelope.house, other)))
      if other != envelope.house and not pairs.has(pair) { pairs.push(pair) }
    }
  }

  pairs
}
