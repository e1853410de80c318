import ./fixtures { finished_hamlet, hamlet }
import ./letter_box { letters_of }
import ./village { Village }

expect in_a_list(["A"]) == "A"
expect in_a_list(["A", "B", "C"], last_join: "or") == "A, B or C"
expect tally(letters_of("SEAS")) == "one A, one E and two S’s"
expect counted(11, "rename") == "11 renames"
expect why_no_names(LetterBox(), "").starts_with("These letters don’t spell a name.")

test "the postmistress says why a stamp is red" {
  reports = finished_hamlet("HEDGE LODGE OTTER").reports
  expect praise(reports[0]).ends_with("That’s a gold stamp!")
  expect praise(reports[1])
    .ends_with("That took one rename, though. It can be done without renaming anyone.")
}

test "a village of the day's postcard has its date, and a square for each stamp" {
  plan = Village { ..hamlet(), id: "2027-01-09" }
  expect postcard(finished_hamlet("HEDGE LODGE OTTER", plan: plan))
    == "🐌 Snails in the Mailbox, 2027-01-09\nHamlet: 2 renames\n🟨🟥"
}

test "a failed delivery names every house that it could mean, and no other" {
  signs = names.listed("STARE SPARE SPORE OTTER STORE STORK START SLATE SHORE SHARE")
  round = post.send_round(signs, 4)
  expect lament(round[0], round, 4)
    == "“S????” was for Mrs Dimmock, but it could be Mrs Dimmock’s STARE, Mr Okoro’s SPARE, Dr Patel’s SPORE, Miss Tibbs’s STORE, Old Ned’s STORK, Granny Wu’s START, Ms Novak’s SLATE, the Twins’ SHORE or the Captain’s SHARE. I won’t guess! Today, any two names have to differ in at least five places."
}
