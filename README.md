# Snails in the Mailbox

A word puzzle for the browser. Name a village's houses so differently that the mail still arrives after snails have eaten holes in every address.

Pick a house, then click or type a name that the letter box can spell. When every house has a sign, send the mail and watch the snails do their worst. Each new day brings more houses or hungrier snails, and your score is the number of houses that you had to rename. The outlook says how low that can still be, and you can go back to a day that raised it. There are four villages, and a new one for each date. Games are saved in the browser.

    stet run --watch    # serves it at http://127.0.0.1:8080
    stet test --scripts # needs Chromium, and Python 3 for the scripts in test/
    stet prove
    stet release        # writes the site to site/dist

It's written in Stet, and drawn with HTML and SVG. Stet's pages are experimental, and this one has only been tried in Chromium.

## The rules

From the brief, SPEC.md:

- Every name has five letters and comes from the built-in list, and all the signs are made from one limited box of letters.
- The snails eat the holes that make two addresses hardest to tell apart. If any permitted bite can confuse two houses, they find it.
- An envelope is delivered only when exactly one house matches its surviving letters and their positions.
- Every failed delivery shows the names that collided.

From the owner, since:

- The outlook is the fewest renames that the week can still end with: those of the days won, plus the fewest that can win all the rest. Before Monday is won, it's the perfect score. A day's cost is how much winning it raised the outlook.
- The outlook is exact, so a finished week's costs add up to its score less the perfect score.
- A round that delivers everything shows the outlook and cost of its signs, within a second. That's free, isn't a hint and gives away no names.
- The finale shows each day's cost, and offers to go back to the first that cost something.
- Any day of the calendar can be opened, and looking changes nothing. A won day shows its signs, renames, par, stamp and cost. Any other shows its houses, snails and new letters.
- A won day can be gone back to, after a question. It becomes today, with its own morning, box and par, and with the signs that won it hanging. Its stamp, the later days and Undo go, and the best score stays.
- Going back never changes an earlier day, hides a rename, lends a later day's letters or wipes out a hint. A day that had a hint can't earn gold until the week is started again, which forgets its hints.
- Each offered name is marked as taken, too alike today, failing on a later day or clashing with none, and any of them can be hung. The address book marks every house that's too alike another today. On a phone, the names sit under the picked house.
- The name that's hung is the one that the player chose. A double click or double tap on a name does just what one click does, and the only name that's highlighted is the one that Enter hangs.
- A failed envelope says whose it was, and whose each name is that it could mean.
- Hints look ahead. Of the signs that win the day at par, the postmistress steers toward some that cost least, and never toward any that cost more.
- Hints never go over par, even where that would cost less. So a hint can make the week worse:
  - If a player renames a house sooner than they need to, she has them go back to par, even where the early rename costs nothing and every win at par has a cost.
  - On a morning when every win at par has a cost, she steers toward the least. She may then say to send the mail, while the round says that other signs could save something. Great Munching's Tuesday is one, after SHORE ASTER STEER. In random play, about one morning in thirty was.
- Taking the houses in order, she keeps each name that the player has hung today, unless that would cost more or go over par. The same game always gets the same hint, within a second.
- She says to send the mail only when the signs that are up are ones that she'd steer toward, and hearing that is free. Any other hint asks first, and makes the day's stamp red.
- Every tap of Hint that she answers brings her words into sight, even if they haven't changed.
- Following her hints always wins the day, whatever muddle the signs are in. They never go round in circles.
- Once a move has been made in a village of the day, it stays on the map whenever its week is unfinished, however its signs are put back, and even if the week is started again. On later dates it's listed with its date and the day that it's on. One that was only looked at goes, and so does a finished one.
- In light and dark contrast themes (forced colors), every screen can be read, and whatever color tells a player elsewhere is still told.
- With the browser's font size from 16 to 24, and from 360 pixels wide, no screen scrolls sideways or has words that are covered, cut off or touching the lines around them. Text grows with the setting. At size 16, screens fit from 320.
- A save's pars, hints and best scores are trusted.
- Undo ends at a reload or a change of village.

Where the owner is silent, this page decides:

- Each snail eats one letter, and they choose afresh for each envelope. Of two equally bad bites, they take the one that muddles more houses.
- A day is won when every house has a sign and every envelope arrives. A failed round costs nothing.
- A rename is a house that ends the day with a different name than it had that morning. A village starts with a few old signs that collide.
- Par is the fewest renames that can win the day, from that morning's signs. Matching it without a hint earns a gold stamp. Par doesn't look ahead, so a week of gold stamps may still be short of a perfect week.
- Letters are only ever added to the box, and a sign that's taken down gives its letters back.
- The village of the day follows the device's date when the page is opened. Taking a hint there counts as a move, and starting an untouched week again doesn't.
- The page opens in the village that was last visited or played. Starting a week again always asks first.
- Pointing at a name highlights it wherever the focus is. Moving the focus takes that highlight away, and Enter goes back to the control that has the focus.
- A round's outlook is shown with its result, once the snails have finished or been skipped.
- In high contrast, only the name that Enter hangs is filled in. The hinted name has a dashed box and is underlined, and the one that's up has a thick box, as today and the picked house do. Shared letters are yellow, or reversed where the names are too alike. The picture, the roofs and the stamps keep their colors.
- Letter tiles and envelopes grow with the font size too. The picture and its signs only follow the room that they have.
- Going back is dropped if another tab changes which days are won while the question is open.
- Tabs share their games. A move in a tab that's behind is dropped, and the tab catches up. Another tab only clears Undo by changing the same village's game.

## Limits

- A hint can take over a second on a slow device. The slowest took 1.5 s with Chromium's processor slowed four times.
- An earlier date's village goes for good once it's finished. A reload on its finale loses the result and the offer to go back.
- A damaged save is dropped without a word, from the first day that isn't legal, or whole if it can't be read. The old text stays under another storage key, which the page never offers.
- Two tabs that save within a few milliseconds can lose a move, even in different villages.
- A tab that's left open past midnight still calls yesterday's village "Today", and nothing says to reload for the new one.

## What's proved

These hold for any names, in any village of two to ten houses and one to four snails. Four things that they rest on are only tested:

- **The page.** The proofs cover the rules. They don't cover what the page draws, when it asks first, or what it tells the rules, such as the day's par and that a hint was taken.
- **Saving.** No proof says that the browser stores a move, or that a game and its hints come back after a reload or in another tab.
- **Getting an answer.** Par, the outlook and hints are proved right whenever they come, but not that they always come, or how soon.
- **What a bite hides.** The proofs and the code share its short definition (`eats`, `holes` and `clues` in snails.stet).

**The mail:**

- Each envelope has its own house's name. The snails eat exactly their fill of it, and no other bite of that size leaves fewer letters to tell the house from its nearest neighbor.
- An envelope lists just the houses that fit its surviving letters, once each. It's delivered if and only if no bite, of that size or smaller, could confuse it with another house, and then it goes to the right one.
- The words for a failed delivery, both the verdict and the postmistress's, include every name that it could mean, each with its resident. That they name no others, and say whose envelope it was, is only tested.
- The list of mix-ups has just the pairs of houses that some envelope couldn't tell apart, once each.

**The days:**

- Until the week is over, a day can be finished if and only if every house has a sign and all of its mail is sure to arrive.
- Each day has the houses, snails and letters that its village plans. A week starts with the old signs, no sign changes overnight, and new houses are bare.
- The signs never use a letter more often than the village owns it. Until the week is over, any signs that the box can spell are accepted, and a house's choices are just the listed names that could be hung there.
- No player is ever stuck: whatever they've done, the box can spell some names that win the day. This rests on the check of each village, below.
- The day that's given for when two names will fail is the first on which the snails could confuse them.
- An offered name is marked as taken just when another house has it. Otherwise its mark gives the first day on which the snails could confuse it with another house's sign: today, a later day or none.

**The score:**

- Par is exact. Some names from the list win the day with that many renames, and none win it with fewer. The search and the game agree on what wins and on what's a rename.
- A day's renames are the houses whose names differ from those that won the day before, or on Monday from the old signs. A won day lists real renames, and as many as it counted.
- A won day keeps its signs, renames, par and whether it had a hint. Winning a later day changes none of that.
- No move forgets a hint or puts it on another day. That starting the week again forgets them is only tested.
- Matching par without a hint earns a gold stamp, and going over par or taking a hint doesn't.
- A week's score is the sum of its days' renames. A best score is only replaced by a finished week that took fewer, and saving one village's game leaves the others alone.
- A move in a tab that's behind the saved game is refused and changes nothing, and the save refuses no other move. Two tabs that save within a few milliseconds can still lose a move, even in different villages.

**The villages of the day:**

- Once a move in one has been saved, it can be found again if and only if its week is unfinished, whatever its signs. The map's list has every such village of another date. That each date's village is saved under that date and comes back the same, and that one that was only looked at goes, are only tested.

**The outlook:**

- It's exact. Some names from the list win all the remaining days and end the week with that many renames, and none end it with fewer. The game accepts such names on each day, and counts their renames in the same way. So only going back can beat it.
- A finished week's costs are how much each day raised the outlook, and they add up to its score less Monday morning's outlook. That this outlook is the perfect score is only tested, and so is the cost that a round shows.

**Going back:**

- A player can go back to any day that was won, and to no other. The earlier days and all the hints stay as they were.
- The signs that won the day are hanging, and count as the same number of renames as they did then. The box has just the letters that had come by that day.

**Hints:**

- The postmistress steers toward a best win at par: signs that win the day at par, and leave the lowest outlook of any that do. Signs that go over par may leave a lower one, and she steers away from those even if the player has hung them.
- Taking the houses in order, she keeps each name that the player has changed or added today, if a best win at par has it along with the names that she has already kept.
- She says to send the mail just when the signs that are up are a best win at par.
- A name that she suggests is one that she's steering toward, and the box has its letters. She only has a sign taken down if it has to go, and has a letter that another house is short of.
- Hints never go round in circles. A player who keeps following them runs out of changes to make.

## What's checked or only tested

- Whenever a village is made, it's checked to have a winning set of names for each of its days. That the village of the day passes this check is tested, on every date for three years from 2027 and on generated ones. One date's village is pinned, since changing the list or the generator changes them all.
- Only names.stet can make a name, which the compiler enforces. That it reads the list correctly is tested.
- Hints are also tested against trying every way to play on, in random weeks of five small villages, and by following them from muddled signs to a win at par. Following them alone is tested to give a perfect week in each of the four villages. That each village's perfect score can't be beaten is tested too.
- How long a hint takes is only measured. The slowest that was found, in a search of the four villages and 2,000 dates, took 0.5 s in Chromium, and the slowest in a village of the day took 0.2 s. No phone has been timed.
- The outlook is also tested against trying every way to play on, from every morning of five small villages, and by playing its names to the end of the week.
- How long the outlook takes is only measured. The slowest round that was found, in a search of the four villages and 2,000 dates, took 0.14 s in Chromium, and its finale 0.33 s. No phone has been timed.
- The snails' choice between equally bad bites is tested against a model that works on plain text, in villages of up to ten houses.
- That a game comes back as it was saved is tested, and so is a save from before players could go back. It's played again under the rules when it's loaded, as far as it's legal, and the next move saves over the rest. Its pars, its hints and the best scores are taken on trust.
- All that the page shows is only tested, and so is what it passes to the rules. The tests play each of the four villages to its end, and read back a mix-up of six houses. They also check that Enter hangs the name that's shown, that a double click on a name does what one click does, that the keyboard's place in the shop stays in sight, that each hint comes into sight, that each screen fits from 320 pixels up, that a phone has the names under the picked house and room around its figures, that looking at a day changes nothing, and that every village of the day that's been played in is on the map until it's finished. The animations were checked by hand.
- Large text is tested by a script, which measures the words on each screen at sizes 16, 20 and 24, on each side of every width at which the page's layout changes, with scroll bars, and at a few widths in high contrast. A tooltip closes when the window changes, so it was only looked at. Other systems' fonts may be wider.
- High contrast is tested by a script, in Chromium's emulation of a light and a dark theme. On each screen, all the text has a contrast of 4.5 in a picture of the page, and two things of one kind look alike just if they do in color. No real Windows theme has been tried.

## The code

It's all in site/src, with each file's tests and styles beside it. The lemmas behind par, the outlook and hints are in site/src/proofs. A page test can't set the browser's font size or forced colors, so the scripts in test/ drive Chromium for those, and a new screen goes in test/support/screens.py.

| Part | Files |
|-|-|
| The rules, with no vars or views | names, letter_box, snails, post, village, game, clashes |
| Puzzles and their answers | county, daily, solver, hints, outlook |
| State | play, round, progress |
| The picture | scene, landscape, cottage, snail, delivery_marks, residents |
| The rest of the page | app, sign_shop, address_book, name_picker, tiles, sorting_table, postmistress, wording, week, day_page, finale, county_map, help |

The page uses Stet's look, icons, dialogs, toasts, tooltips, combobox and undo history. It leaves out extra/data_table, since the address book and a won day's signs are short lists with nothing to sort or filter, and widgets/shortcuts, since any letter key starts a name and there are no commands to list.
