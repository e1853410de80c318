# Snails in the Mailbox

This is a word puzzle for the browser. Snails eat holes in every address in a village, and the postmistress is tired of guessing. You give the houses names so different that the mail still arrives. Each day brings more houses or hungrier snails, and you try to finish the week with as few renames as you can.

## Run it, and win a first day

The page is written in Stet, and drawn with HTML and SVG. Run this in the project's folder, and open http://127.0.0.1:8080.

    stet run

A new game starts on Monday in Little Dampling. Mrs Dimmock's house is HEDGE and Mr Okoro's is LEDGE, so a snail that eats the first letter makes them look the same. Dr Patel's house has no name yet.

1. Click Mr Okoro in the list of houses, and then click EAGLE.
2. Click Dr Patel, and then click SEEDS.
3. Click **Send the mail**. When the snails have finished, the page says "3 of 3 delivered", and shows a gold stamp with a 1 on it, for your one rename.
4. Click **On to Tuesday**.

## The rules

### Names and signs

Every name has five letters and comes from the built-in list. All the signs are made from one limited box of letters. Letters are only ever added to the box, and a sign that's taken down gives its letters back.

You pick a house, and then click or type a name. Each name on offer is marked as taken, too alike today, failing on a later day or clashing with none, and you may hang any of them. The list of houses, called the address book, marks every house that's too alike another today.

The name that's hung is always the one that you chose. A double click or double tap does just what one click does, and the only highlighted name is the one that Enter hangs. Pointing at a name highlights it wherever the focus is. Moving the focus takes that highlight away, and gives Enter back to the control that has the focus.

Undo lasts until you reload or change village.

### The mail

Sending the mail starts a round, with one envelope for each house. Each snail eats one letter from every envelope, and they choose afresh for each. They take the bite that makes two addresses hardest to tell apart, so if any bite can confuse two houses, they find it. Of two equally bad bites, they take the one that muddles more houses.

An envelope is delivered only when exactly one house matches its surviving letters and their positions. A failed one says whose it was, and lists each name that it could mean, with its resident. A failed round costs nothing. The day is won when every house has a sign and every envelope arrives.

### The score

- A **rename** is a house that ends the day with a different name than it had that morning. A village starts with a few old signs that collide. Your score is the week's renames, and the **perfect score** is the lowest that the village allows.
- **Par** is the fewest renames that can win the day, from that morning's signs. Matching it without a hint earns a gold stamp, and any other win earns a red one. Par doesn't look ahead, so a week of gold stamps may still fall short of the perfect score.
- The **outlook** is the fewest renames that the week can still end with: those of the days won, plus the fewest that can win all the rest. Before Monday is won, it's the perfect score.
- A day's **cost** is how much winning it raised the outlook. The outlook is exact, so a finished week's costs add up to its score less the perfect score.

A round that delivers everything shows its signs' outlook and cost with its result, within a second of the snails finishing or being skipped. That's free, isn't a hint and gives away no names. The finale, at the end of the week, shows each day's cost, and offers to go back to the first that cost something.

### The calendar, and going back

You can open any day of the calendar, and looking changes nothing. A won day shows its signs, renames, par, stamp and cost. Any other shows its houses, snails and new letters.

You can go back to a won day, after a question. It becomes today, with its own morning, box and par, and with the signs that won it hanging. Its stamp, the later days and Undo go, and your best score stays. Going back never changes an earlier day, hides a rename, lends a later day's letters or wipes out a hint.

You can also start the week again, which always asks first.

### Hints

Hints look ahead, but they never go over par, even where that would cost less. Of the signs that win the day at par, the postmistress steers toward some that cost least, and never toward any that cost more. Taking the houses in order, she keeps each name that you've hung today, unless that would cost more or go over par. Following her always wins the day, whatever muddle the signs are in, and never goes round in circles.

She says to send the mail only when the signs that are up are ones that she'd steer toward, and hearing that is free. Any other hint asks first, and makes the day's stamp red. That day can't earn gold until the week is started again, which forgets its hints.

The same game always gets the same hint, within a second. Every hint brings her words into sight, even if they haven't changed.

### The villages

The map has four villages, and a village of the day, which follows the device's date when the page is opened. The page opens in the village that was last visited or played.

Once you've made a move in a village of the day, it stays on the map whenever its week is unfinished, even if you put its signs back or start the week again. Taking a hint counts as a move, and starting an untouched week again doesn't. On later dates the village is listed with its date and the day that it's on. One that was only looked at goes, and so does a finished one.

### Saves and tabs

Games are saved in the browser, and a save's pars, hints and best scores are trusted. Tabs share their games. A move in a tab that's behind is dropped, and the tab catches up. Another tab only clears Undo by changing the same village's game. Going back is dropped if another tab changes which days are won while the question is open.

### Phones, large text and high contrast

On a phone, the names sit under the picked house. With the browser's font size from 16 to 24, and from 360 pixels wide, no screen scrolls sideways or has words that are covered, cut off or touching the lines around them. At size 16, screens fit from 320 pixels. Text, letter tiles and envelopes grow with the font size, while the picture and its signs only follow the room that they have.

In light and dark contrast themes (forced colors), every screen can be read, and whatever color tells you elsewhere is still told. Only the name that Enter hangs is filled in. The hinted name has a dashed box and is underlined. The name that's up has a thick box, as today and the picked house do. Shared letters are yellow, or reversed where the names are too alike. The picture, the roofs and the stamps keep their colors.

## Limits

- A hint can make the week worse, since she never goes over par. If you rename a house sooner than you need to, she has you go back to par, even where the early rename costs nothing and every win at par has a cost.
- When every win at par has a cost, she may say to send the mail while the round says that other signs could save something. That was about one morning in thirty in random play. Great Munching's Tuesday is one, after SHORE ASTER STEER.
- A hint can take over a second on a slow device. The slowest took 1.5 s with Chromium's processor slowed four times.
- An earlier date's village goes for good once it's finished. A reload on its finale loses the result and the offer to go back.
- A damaged save is dropped without a word, from the first day that isn't legal, or whole if it can't be read. The next move saves over it. The old text stays under another storage key, which the page never offers.
- Two tabs that save within a few milliseconds can lose a move, even in different villages.
- A tab that's left open past midnight still calls yesterday's village "Today", and nothing says to reload for the new one.
- Stet's pages are experimental, and this one has only been tried in Chromium.

## What's proved

The proofs hold for any names, in any village of two to ten houses and one to four snails. They cover the rules, and not the page. Par, the outlook and hints are proved right whenever they come, but not that they always come, or how soon.

**The mail.** Each envelope has its own house's name. The snails eat exactly their fill, and no other bite of that size leaves fewer letters to tell the house from its nearest neighbor. An envelope is delivered just when no bite, of that size or smaller, could confuse it with another house, and then it goes to the right one. It lists just the houses that fit it, once each, and the words for a failed delivery include each of those names with its resident. The list of mix-ups has just the pairs that some envelope couldn't tell apart, once each.

**The signs.** They never use a letter more often than the village owns it. Until the week is over, any signs that the box can spell are accepted. A house's choices are just the listed names that could be hung there. Each is marked as taken just when another house has it, and otherwise with the first day, if any, on which the snails could confuse it with another house's sign. The day given for when two names will fail is also the first.

**The days.** Each has the houses, snails and letters that its village plans. A week starts with the old signs, no sign changes overnight, and new houses are bare. Until the week is over, a day can be finished just when every house has a sign and all its mail is sure to arrive. No player is ever stuck, which rests on a check, whenever a village is made, that some names win each of its days.

**The score.** Renames, gold stamps and the week's score follow the rules above, and a won day lists as many real renames as it counted. Par and the outlook are exact: some names from the list reach each, none do better, and the game accepts and counts those names as the search does. So only going back can beat the outlook. A finished week's costs are how much each day raised it, and they add up to the score less Monday morning's outlook.

**Going back.** Winning a day changes no earlier one, and no move forgets a hint or puts it on another day. You can go back to any won day and to no other, and the earlier days stay as they were. The signs that won the day are hanging and count as the renames that they did then, and the box has just the letters that had come by that day.

**Hints.** She steers toward a best win at par, which is one that leaves the lowest outlook of any at par. Taking the houses in order, she keeps each name that you've changed or added today, if a best win has it along with those that she has already kept. She says to send the mail just when a best win is up. A name that she suggests is one that she's steering toward, and the box has its letters. She only has a sign taken down if it has to go, and has a letter that another house is short of. If you keep following her, you run out of changes to make.

**The save.** A best score is only replaced by a finished week that took fewer renames, and saving one village leaves the others alone. A move in a tab that's behind is refused and changes nothing, and no other move is refused. Once a move in a village of the day has been saved, the village can be found again just while its week is unfinished, and the map's list has every such village of another date.

## What's only tested

**The page.** All that it draws is only tested, and so is when it asks first, and what it tells the rules, such as the day's par and that a hint was taken. The tests play each of the four villages to its end, and try the keys, double clicks, two tabs and small windows. The animations were checked by hand.

**Saving.** Tests show that the browser stores a move, and that a game and its hints come back after a reload, in another tab, or from a save made before players could go back.

**The mail.** The proofs and the code share the short definition of what a bite hides (`eats`, `holes` and `clues` in snails.stet), so that's only tested. So is the choice between equally bad bites, against a model that works on plain text, and that a failed delivery says whose it was and names no extra house. Only names.stet can make a name, but that it reads the list correctly is tested.

**The villages.** Tests show that each perfect score can't be beaten and is Monday morning's outlook. They show that the village of the day passes its check, on every date for three years from 2027 and on generated ones, that it's saved under its date and comes back the same, and that it goes if it was only looked at. One date's village is pinned, since changing the list or the generator changes them all.

**The outlook and hints.** The cost that a round shows is only tested, and so is that starting again forgets the hints. The outlook and hints are also compared with trying every way to play on, in five small villages. Playing the outlook's names reaches it, hints win at par from muddled signs, and hints alone give a perfect week in each of the four villages.

**Speed** is only measured, in Chromium and on no phone. In a search of the four villages and 2,000 dates, the slowest hint took 0.5 s, or 0.2 s in a village of the day. The slowest outlook took 0.14 s for a round, and 0.33 s for its finale.

**Large text and high contrast** are tested by scripts. One measures each screen's words at sizes 16, 20 and 24, on each side of every change of layout. A tooltip was only looked at, and other systems' fonts may be wider. The other checks, in Chromium's emulated themes, that all text has a contrast of 4.5, and that two things of one kind look alike just if they do in color. No real Windows theme has been tried.

## The code

    stet test --scripts   # needs Chromium, and Python 3 for the scripts in test/
    stet prove
    stet release          # writes the site to site/dist

The code is in site/src, with each file's tests and styles beside it, and the lemmas in site/src/proofs. The styles for narrow windows are together in site/style.css.

| Part | Files |
|-|-|
| The rules, with no vars or views | names, letter_box, snails, post, village, game, clashes |
| Puzzles and their answers | county, daily, solver, search, outlook, days_left, hints |
| What's saved | progress, saved_game |
| The page's state | saves, travel, play, workbench, advice, round, questions |
| The picture | scene, landscape, cottage, snail, delivery_marks, residents |
| The rest of the page | app, sign_shop, address_book, name_picker, tiles, sorting_table, postmistress, wording, week, day_page, finale, county_map, help |
| Tests that span several files | going_back, two_tabs, layout |
| What tests share | fixtures (games), helpers (steps on the page), slow_model |

A page test can't set the font size or forced colors, so the scripts in test/ drive Chromium for those. A new screen goes in test/support/screens.py.

The page uses Stet's look, icons, dialogs, toasts, tooltips, combobox and undo history. It leaves out extra/data_table, since its lists are short and have nothing to sort or filter, and widgets/shortcuts, since any letter starts a name and there are no commands to list.
