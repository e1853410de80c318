// Which envelopes arrive once the snails have been at them.
import ./names { Name, Place, places }
import ./snails { Appetite, Bite }

// `matches` has each house that the surviving letters could mean, by its position in the village.
pub data Envelope { house: Size, address: Name, bite: Bite, matches: List<Size> }

pub fn Envelope.is_delivered(self) -> Bool { @matches.size == 1 }

// Returns the address as the postmistress sees it, such as "?EDGE".
pub fn Envelope.remains(self) -> Text {
  claim result.size == names.length
  claim every place: Place {
    result[place] == if snails.eats(@bite, place) { '?' } else { @address.letters[place] }
  }

  places
    .map(place => if snails.eats(@bite, place) { '?' } else { @address.letters[place] })
    .utf8_lossy()
}

// The brief's words: a house matches if it has each surviving letter, in the same position.
spec fn could_mean(address: Name, bite: Bite, sign: Name) -> Bool {
  every place: Place {
    snails.eats(bite, place) or address.letters[place] == sign.letters[place]
  }
}

// Whether snails with this appetite can make one name look like the other.
pub fn are_confusable(a: Name, b: Name, appetite: Appetite) -> Bool {
  claim result == any bite: Bite { snails.holes(bite) <= appetite and could_mean(a, bite, b) }

  a.distance(b) <= appetite
}

// Whether every envelope will arrive, whatever the snails do.
pub fn is_certain(signs: [Name], appetite: Appetite) -> Bool {
  claim result == every a in 0..signs.size {
    every b in 0..signs.size { a == b or not are_confusable(signs[a], signs[b], appetite) }
  }

  for a in 0..signs.size {
    for b in 0..a {
      if are_confusable(signs[a], signs[b], appetite) { return false }
    }
  }

  true
}

// Whether this is the envelope that the rules call for, when one is posted to this house.
pub spec fn is_fair(envelope: Envelope, signs: [Name], house: Size, appetite: Appetite) -> Bool {
  require house < signs.size

  (address, bite, matches) = (signs[house], envelope.bite, envelope.matches)
  is_addressed = envelope.house == house and envelope.address == address
  has_worst_bite = snails.holes(bite) == appetite and snails.is_worst(signs, house, bite)
  lists_each_once = every at in 1..matches.size { matches[at - 1] < matches[at] }
  lists_just_matches = every other: Size {
    matches.has(other) == (other < signs.size and could_mean(address, bite, signs[other]))
  }

  is_addressed and has_worst_bite and lists_each_once and lists_just_matches
}

// Whether no permitted bite can make this house's name look like another's.
spec fn is_safe(signs: [Name], house: Size, appetite: Appetite) -> Bool {
  require house < signs.size

  every other in 0..signs.size {
    other == house or not are_confusable(signs[house], signs[other], appetite)
  }
}

// Posts an envelope to one house, and lets the snails do their worst.
fn send(signs: [Name], house: Size, appetite: Appetite) -> Envelope {
  require house < signs.size
  claim is_fair(result, signs, house, appetite)
  claim if result.is_delivered() { result.matches[0] == house }
  claim result.is_delivered() == is_safe(signs, house, appetite)

  address = signs[house]
  bite = snails.worst_bite(signs, house, appetite)
  matches = matching(signs, address, bite)

  // Only a confusable house can match, and if there is one, the worst bite adds a second match.
  prove every other in 0..signs.size {
    not matches.has(other) or are_confusable(address, signs[other], appetite)
  }

  prove every other in 0..signs.size {
    if other != house and are_confusable(address, signs[other], appetite) { matches.size > 1 }
  } by {
    finds_a_rival(signs, house, other, appetite, bite)
  }

  prove if matches.size > 1 {
    matches.has(matches[0]) and matches.has(matches[1]) and matches[0] != matches[1]
  }

  Envelope { house, address, bite, matches }
}

// If some bite would confuse a house with another, the worst one does too.
proof fn finds_a_rival(signs: [Name], house: Size, other: Size, appetite: Appetite, worst: Bite) {
  require house < signs.size and other < signs.size and other != house
  require are_confusable(signs[house], signs[other], appetite)
  require snails.holes(worst) == appetite and snails.is_worst(signs, house, worst)
  claim any rival in 0..signs.size {
    rival != house and could_mean(signs[house], worst, signs[rival])
  }

  fills_up(signs[house], signs[other], appetite)
  prove any rival in 0..signs.size {
    rival != house and snails.clues(signs[house], worst, signs[rival]) <= 0
  }
}

// If a small bite would confuse two names, so would one that fills the snails up.
proof fn fills_up(a: Name, b: Name, appetite: Appetite) {
  claim if are_confusable(a, b, appetite) {
    any bite: Bite {
      snails.holes(bite) == appetite and snails.clues(a, bite, b) == 0
    }
  }
}

fn matching(signs: [Name], address: Name, bite: Bite) -> List<Size> {
  claim every house: Size {
    result.has(house) == (house < signs.size and could_mean(address, bite, signs[house]))
  }

  claim every at in 1..result.size { result[at - 1] < result[at] }

  var houses = List<Size>()
  for house, sign in signs {
    if snails.clues(address, bite, sign) == 0 { houses.push(house) }
  }

  houses
}

// Posts an envelope to every house.
pub fn send_round(signs: [Name], appetite: Appetite) -> List<Envelope> {
  claim result.size == signs.size
  claim every house, envelope in result { is_fair(envelope, signs, house, appetite) }

  // No envelope goes to the wrong house.
  claim every house, envelope in result {
    if envelope.is_delivered() { envelope.matches[0] == house }
  }

  // The snails never miss a chance, and never spoil an envelope that should have been safe.
  claim every house, envelope in result {
    envelope.is_delivered() == is_safe(signs, house, appetite)
  }

  claim result.all(envelope => envelope.is_delivered()) == is_certain(signs, appetite)

  List.filled_by(signs.size, house => send(signs, house, appetite))
}

spec fn in_order(a: Int, b: Int) -> (Int, Int) {
  if a < b { (a, b) } else { (b, a) }
}

// Whether the envelope was meant for one of two houses, and could mean the other.
spec fn mixes_up(envelope: Envelope, a: Int, b: Int) -> Bool {
  any other in envelope.matches { in_order(envelope.house, other) == (a, b) }
}

// Returns each pair of houses that an envelope couldn't tell apart, with the earlier house first.
pub fn collisions(envelopes: [Envelope]) -> List<(Int, Int)> {
  // No mix-up is left out, none is made up, and none is listed twice.
  claim every envelope in envelopes {
    every other in envelope.matches {
      other == envelope.house or result.has(in_order(envelope.house, other))
    }
  }

  claim every pair in result {
    pair.0 < pair.1 and any envelope in envelopes { mixes_up(envelope, pair.0, pair.1) }
  }

  claim every later in 0..result.size {
    every earlier in 0..later { result[earlier] != result[later] }
  }

  var pairs = List<(Int, Int)>()
  for envelope in envelopes {
    for other in envelope.matches {
      pair = (Int(min(envelope.house, other)), Int(max(envelope.house, other)))
      if other != envelope.house and not pairs.has(pair) { pairs.push(pair) }
    }
  }

  pairs
}
