# Reviews

## 2027-01-09, of 755a399

Names are in house order. Each finding was seen in the built page, in Chromium.

### Bugs, worst first

**1. An unfinished village of the day expires if Monday's signs are put back.**

- Input: on 2027-01-09, open Middle Sogworth and hang NAIAD for Dr Patel. Come back on the next date, when the map lists it as "On Monday". Click Reset day, or take NAIAD down, and reload.
- Right answer: it's still on the map. README.md says that an unfinished village of the day never expires, and that one that's under way stays "until its week is finished or started again". Neither has happened.
- What it did: the village left the map at the click, with no question or warning. The reload opened Lower Lettuce, and nothing leads back to Middle Sogworth.

**2. Double-clicking a name that was typed for hangs a different name.**

- Input: on a new Monday in Little Dampling, type `seeds`, and double-click SEEDS, the only name in the list.
- Right answer: Dr Patel gets SEEDS, the name that was chosen. With nothing typed, a double click does hang the name under it.
- What it did: Dr Patel got ALGAE, which wasn't on the screen when the double click began, and that was saved. Typing `se` gives EAGLE instead. One Undo brings back SEEDS. It happened with a mouse in windows 1,280 to 1,920 pixels wide, and with a double tap at 800, but not at 360.

### For the owner to decide

These are gaps that README.md names, and that could hurt a player.

- **A hint can make the week worse, since she never goes over par.** In Little Dampling, win Monday with SEEDS LEDGE GLADE and add SHELL on Tuesday. On Wednesday, SEEDS LEDGE GLADE EAGLE DALES wins with outlook 2 and cost 0. Ask for hints, and she replaces both new names, with SHELL and GEESE, for outlook 3 and cost 1. Or win Wednesday with those two, go back to it for its cost, and ask: "You don't need my help, dear." That's the complaint that the ticket began with. This bears on the question at the top of README.md.
- **A hint can take over a second on a slow device.** On Chipping Drizzle's Wednesday, after GRATE RACER TEACH ARENA GREET TENET and with CONCH hung, it took 0.4 s. With Chromium's processor slowed four times, it took 1.5 s. No real phone was timed.
- **An earlier date's village goes for good once it's finished or started again.** A reload on its finale loses the result and the offer to go back. "Start this week again" says "Your best score stays", and doesn't say that a reload before the next move loses the village.
- **A damaged save is dropped without a word.** One misspelled name on Tuesday took a Friday game back to Tuesday, and a save that was cut short opened as a new game. The old text stays under another storage key, which the page never offers.
- **Two tabs that save at the same instant lose a move,** even in different villages. It happened 15 times in 15, but took a script to time it.

### What else was tried, and held

- Par, the outlook and hints, against a separate model that lists every way to win each day: 31,000 answers, in Little Dampling, Much Slithering and 728 villages of the day. The other two villages were too large for the model.
- 24,000 random weeks, in the four villages and on 16,000 dates, with hints followed from muddled signs each day. None panicked or went round in circles. The slowest hint among them took 0.3 s in Chromium.
- About 500 random moves in two tabs of the page, with Undo, hints, going back, starting again and reloads. The signs, offered names, clash marks, envelopes, figures, stamps, costs and best scores all agreed with the model.
- Double clicks on the rounds' and dialogs' buttons, odd text in the name field, changing village during a round, full storage (it warns), 1,000 unfinished dates (the map opens in 1.4 s), dark mode, and windows from 360 to 1,920 pixels wide.

## 2027-01-09, of 050656b

A second look at the same code, where the review above didn't go. Its findings still stand. Each one below was seen in the built page, in Chromium. All three bugs are in what's shown, and none loses a game or changes a score.

### Bugs, worst first

**1. In high contrast, the wrong name is highlighted, and shared letters aren't marked.**

- Input: turn on forced colors, as Windows' contrast themes do (Chromium emulated them here). On a new Monday in Little Dampling, type `s`, point at SEEDS and press Enter. Then, in a new game, pick Mrs Dimmock.
- Right answer: the name that's highlighted is the one that Enter hangs, as README.md says. The EDGE of Mr Okoro's LEDGE is marked, since the page says "Colored letters are those that it shares with another".
- What it did: SALAD was the only name highlighted in the list, and Enter hung SEEDS, which the address book did show. All five letters of LEDGE looked the same. A hinted name isn't marked either: with ALGAE for Mrs Dimmock, she says SEEDS while the list highlights GEESE, the very name that the ticket says would cost 1.

**2. With the browser's font set larger, the shop overlaps itself and runs off the window.**

- Input: set Chromium's font size to 24 ("Very large"), and open a new game in a window of 1,280 by 800.
- Right answer: the address book's "Too alike" marks can be read, and the screen fits. README.md says that each screen fits from 320 pixels up.
- What it did: the names covered the marks from "Too a" on, as they also do at 1,920 pixels. "Send the mail" was cut off at "Send the", and the page scrolled sideways by 77 pixels. At size 20 ("Large") the overlap is slight, but a window 360 pixels wide scrolls sideways.

**3. On a small phone, asking for the same hint again seems to do nothing.**

- Input: at 360 by 640, on Little Dampling's Monday, hang HEDGE EAGLE SEEDS and tap Hint. Scroll down to the foot of the shop, and tap Hint again.
- Right answer: her words come into sight, as they did the first time.
- What it did: nothing on the screen changed, and "Send the mail!" stayed above the top of it. It's the same with a phone on its side (844 by 340), and at 390 by 750 with Chipping Drizzle's ten houses.

### For the owner to decide

- **A tab that's left open doesn't get the new village of the day.** After midnight, the map still had Middle Sogworth, of 2027-01-09, as "Today". README.md says that the date is read when the page opens, but nothing tells the player to reload.

### What else was tried, and held

- Chipping Drizzle and Great Munching, which were too large for the last review's model. A new one lists every way to win each of their days, up to 64 million. The built page agreed with it on par, the outlook and the hint in 6,189 games, with mornings at and over par and with muddled signs, and on the outlook and cost of 2,063 winning rounds. The slowest hint took 0.32 s.
- The village of the day on each side of midnight, from UTC−11 to UTC+14, just after the clocks change, on a leap day, and in 1969 and 2300. Arabic, Hebrew, Turkish and Thai browser locales.
- Typing a name straight after loading, Undo or a new day, and inside a dialog. Enter held down on Send the mail, Hint and Play again. Pasted text, and text from an input method.
- Double clicks and taps on houses and on a round's buttons, with and without reduced motion. Scrolling the names by touch. Rounds in windows as short as 256 pixels.
- Coming back by the browser's Back button, or to a frozen tab, after another tab had played. Another tab going back while a day's page is open, or finishing the week while Hint is asking.
- Storage that's blocked (it warns, and play goes on), cleared from another tab, or full and then freed (the next move saves everything). Copy result.
