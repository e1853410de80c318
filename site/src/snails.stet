// What the snails eat, and how they choose it.
import ./names { Name, Place, places }

// How many letters the snails eat from each envelope.
pub type Appetite = Int where 1 <= it <= 4

// The places that are eaten from one envelope, with a bit for each.
pub type Bite = Int where 0 <= it < 32

pub fn eats(bite: Bite, place: Place) -> Bool { (bite >> place) & 1 == 1 }

pub fn holes(bite: Bite) -> Int { places.count(place => eats(bite, place)) }

// Counts the letters that survive the bite and still tell the address from another name.
pub fn clues(address: Name, bite: Bite, other: Name) -> Int {
  places.count(place => not eats(bite, place) and address.letters[place] != other.letters[place])
}

// Whether no bite of the same size leaves fewer clues between this house and any neighbor.
pub spec fn is_worst(signs: [Name], house: Size, chosen: Bite) -> Bool {
  require house < signs.size

  every bite: Bite {
    every other in 0..signs.size {
      if holes(bite) == holes(chosen) and other != house {
        any rival in 0..signs.size {
          rival != house
            and clues(signs[house], chosen, signs[rival]) <= clues(signs[house], bite, signs[other])
        }
      }
    }
  }
}

// Chooses the holes that make a house's address hardest to tell from some other house's.
pub fn worst_bite(signs: [Name], house: Size, appetite: Appetite) -> Bite {
  require house < signs.size
  claim holes(result) == appetite
  claim is_worst(signs, house, result)

  var worst: Bite = (1 << appetite) - 1
  for bite in 0..32 {
    // No bite that's been tried so far leaves fewer clues than this one.
    invariant every earlier in 0..bite {
      holes(earlier) != appetite
        or fewest_clues(signs, house, worst) <= fewest_clues(signs, house, earlier)
    }

    if holes(bite) == appetite and is_worse(signs, house, bite, worst) { worst = bite }
  }

  worst
}

// Between two bites that leave equally few clues, the snails take the one that muddles more houses.
fn is_worse(signs: [Name], house: Size, bite: Bite, rival: Bite) -> Bool {
  require house < signs.size

  (left, rival_left) = (fewest_clues(signs, house, bite), fewest_clues(signs, house, rival))
  if left != rival_left { return left < rival_left }
  signs.count(other => clues(signs[house], bite, other) == left)
    > signs.count(other => clues(signs[house], rival, other) == left)
}

// Counts the clues that the bite leaves between a house and the neighbor that's most like it.
fn fewest_clues(signs: [Name], house: Size, bite: Bite) -> Int {
  require house < signs.size
  claim every other, sign in signs { other == house or result <= clues(signs[house], bite, sign) }
  claim signs.size == 1
    or any other, sign in signs { other != house and result == clues(signs[house], bite, sign) }

  var fewest = names.length
  for other, sign in signs {
    invariant (fewest == names.length and (other == 0 or (other == 1 and house == 0)))
      or any seen in 0..other {
        seen != house and fewest == clues(signs[house], bite, signs[seen])
      }

    if other != house { fewest = min(fewest, clues(signs[house], bite, sign)) }
  }

  fewest
}
