// The villages that are always on the map, from the gentlest to the hardest.
import ./letter_box { letters_of }
import ./names { listed }
import ./snails { Appetite }
import ./village { Day, HouseCount, Village }

fn day(houses: HouseCount, appetite: Appetite, letters: Str) -> Day {
  Day { houses, appetite, letters: letters_of(letters) }
}

// Each box has only a few kinds of letter, which is what makes its names look so much alike.
pub const villages: List<Village> = [
  Village {
    id: "dampling",
    title: "Little Dampling",
    old_signs: listed("HEDGE LEDGE"),
    days: [
      day(3, 1, "AADDDDDDEEEEEEEGGGHLLLSS"),
      day(4, 1, "AELSS"),
      day(5, 2, "AAEEG"),
      day(6, 2, "ELRS"),
      day(6, 3, "AS"),
    ],
    answer: listed("SEEDS LEDGE GLADE SALAD EAGLE LASER"),
  },
  Village {
    id: "slithering",
    title: "Much Slithering",
    old_signs: listed("STARE SPARE START"),
    days: [
      day(4, 1, "AAAAAEEEEEPRRRRRSSSSSSTTTTTTT"),
      day(5, 2, "EEEPP"),
      day(6, 2, "ASTT"),
      day(6, 3, "T"),
      day(7, 3, "ARRS"),
      day(8, 3, "ESSV"),
    ],
    answer: listed("STARE RESET PASTA ASTER TERSE PRESS SPRAT EAVES"),
  },
  Village {
    id: "drizzle",
    title: "Chipping Drizzle",
    old_signs: listed("CRANE CRATE GRATE GRACE"),
    days: [
      day(5, 1, "AAAAACCCCEEEEEEEEGGGNNNRRRRTTTTTTT"),
      day(6, 2, "EHRTT"),
      day(7, 2, "HNOR"),
      day(7, 3, "T"),
      day(8, 3, "COOT"),
      day(9, 3, "CEHO"),
      day(10, 3, "ORRR"),
    ],
    answer: listed("RANGE CRATE GREAT TENET ENTER CATCH THORN COCOA OCHRE RETRO"),
  },
  Village {
    id: "munching",
    title: "Great Munching",
    old_signs: listed("SHORE SHARE SPORT"),
    days: [
      day(3, 2, "AAEEEEHHHOOOOPPPRRRSSSTTT"),
      day(4, 2, "ORST"),
      day(5, 3, "AELLTT"),
      day(6, 3, "LTYY"),
      day(6, 4, "LMOT"),
      day(7, 4, "NOPYY"),
    ],
    answer: listed("TAPER ORATE SPORT ETHOS PETAL HOLLY NYMPH"),
  },
]
