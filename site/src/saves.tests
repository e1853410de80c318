// What the browser keeps. Saves that two tabs share are tested in two_tabs.tests.
import test_tabs { open_tab }
import ./helpers {
  figures, finish_day, go_back_to, hang, round_stamp, send_mail, signs, stamps, store_text,
  stored_text,
}

with test_tabs

test "a reload keeps the day, the signs and the renames" {
  tab = open_tab("/")
  hang(tab, "patel", "SALAD")
  hang(tab, "dimmock", "GEESE")
  finish_day(tab, "On to Tuesday")
  hang(tab, "okoro", "HEDGE")
  tab.reload()
  expect signs(tab) == ["GEESE", "HEDGE", "SALAD", ""]
  expect figures(tab)[2..4] == ["1 (par 0)", "2"]
  expect stamps(tab) == ["★1"]
}

test "a save that can't be read starts a new game" {
  tab = open_tab("/")
  store_text(tab, "\{nibbled")
  tab.reload()
  hang(tab, "patel", "SALAD")
  expect signs(tab) == ["HEDGE", "LEDGE", "SALAD"]
}

test "the game goes on when the browser has no room to save it" {
  tab = open_tab("/")
  tab.set_storage_full(true)
  hang(tab, "patel", "SALAD")
  hang(tab, "dimmock", "GEESE")
  expect signs(tab) == ["GEESE", "LEDGE", "SALAD"]
}

test "a save from before players could go back keeps its hint, and gains only the list of hints" {
  game = `"days":[{"signs":["HEDGE","EAGLE","SEEDS"],"par":1,"had_hint":true}],"signs":["HEDGE","EAGLE","SEEDS","GLADE"],"had_hint":false`
  tab = open_tab("/")
  store_text(tab, `{"last_village":"dampling","games":{"dampling":{` + game + `}}}`)
  tab.reload()
  send_mail(tab)
  expect stamps(tab) == ["1"] and round_stamp(tab) == "Gold stamp, 0 renames"

  go_back_to(tab, "Monday")
  tab.reload()
  send_mail(tab)
  expect round_stamp(tab) == "Red stamp, 1 rename"
  tab.click("On to Tuesday")
  hang(tab, "vicar", "GLADE")
  send_mail(tab)
  expect round_stamp(tab) == "Gold stamp, 0 renames"
  expect stored_text(tab).contains(`"dampling":{` + game + `,"hints":[true,false]}`)
}
