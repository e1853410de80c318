import ./county
import ./fixtures { signs_of }

test "pinned names stay on their houses, and the others are chosen for the rest of the week" {
  monday = DaysLeft.of(county.villages[0], 0)
  expect monday.complete(signs_of("ALGAE LEDGE -"), 0) == names.listed("ALGAE LEDGE SEEDS")
  expect monday.complete(signs_of("- LEDGE ALGAE"), 0) == names.listed("SEEDS LEDGE ALGAE")

  costly = signs_of("HEDGE LADLE LEASE")
  expect monday.complete(costly, 1) is none and monday.complete(costly, 2) is not none
}

test "pinned names that are too alike, the same or short of letters can't be completed" {
  pinned = signs_of(each("HEDGE LEDGE -", "SEEDS SEEDS -", "SEEDS SALSA -", "- ROBIN -"))
  expect DaysLeft.of(county.villages[0], 0).complete(pinned, 3) is none
}
