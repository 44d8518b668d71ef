# Reviews

## 2027-01-08, at 64db8f9

### What was tried

- **The built page in Chromium, with real presses.** 28 odd addresses, the last deal and "Play again" after it, Back and Forward, blocked and full storage, a save that's cut short, a clipboard that's refused or missing, double clicks, a held Enter, and pictures at 360 x 640, 800 x 390 and 1280 x 800.
- **Two tabs,** through 1,250 random presses, links and reloads. No hint or unfinished game was lost, and there was no error.
- **The rules, in a native build.** 8,000 random games on random deals, 1,000 in each house. There was always a hint while there was doubt, no drawn spaces overlapped, and each sum matched the real plan. The slowest report took 0.3 s when it was played again in Chromium. For every wardrobe, about half or more of the plans that are built can be dealt, so no link is likely to name a deal that fails.

### Bug

**1. A reload opens the house that was last entered, and not the one that was last played.**

- *Input.* With nothing saved, open the page and measure "Hall, west to east" in Wren Cottage. Open `?house=farm&deal=41` in a second tab, as a link in a mail would, and close that tab without playing. In the first tab, measure "Bedroom to Nursery", and reload.
- *The right answer.* Wren Cottage, with 3 measurements left. The ticket says "A link acts once, so a later reload opens whatever I was last playing", and README.md says the same.
- *What it did.* It opened Tallow Farm, with 6 measurements left. The cottage's game isn't lost, and can be reached by "Houses".
- It also happens in one tab: open the link there, press Back, which brings back the cottage, measure, and reload. And it happens with no link, if the second tab goes to Tallow Farm by "Houses".

### For the owner to decide

README.md names or allows each of these, and each was seen.

- **A link can put an unfinished game out of reach.** Measure in Wren Cottage, and open `?house=cottage&deal=7`. Nothing says that a game was set aside, and "Houses" goes back to "3 wardrobes". The way back is a link to the old deal, whose number the player never saw unless they copied its link. "Play again" only counts upward. A tab that has the old game open changes to the new deal too, without a word.
- **A record can be set by copying the answer.** In Wren Cottage's deal 1, move the Parlor wardrobe, read the report's proof, and press "Play again". Open `?house=cottage&deal=1`, take those two runs, and move the Nursery wardrobe. That sets both records at 2, the unaided one included, and they can't be cleared.
- **"Play again" can deal a plan that has been seen,** though the ending promises "a new plan". Finish deal 1, open `?house=cottage&deal=0`, finish that, and press "Play again". So it takes no wish to cheat to set such a record.
- **A friend's link can open on the answer.** If the house is on that deal and it's finished, the link shows the ending and the real plan, with no new game. That's likeliest for a house's first deal, which everyone plays.
- **A link replaces a save that can't be read, before the player has done anything.** The notice shows, and the old text stays in the browser under `missing-room.unread`, but the page has no way to get it back.
- **The report's proof can be longer than the tape.** It was in 82 of the 8,000 games. At `?house=rectory&deal=715374392`, after "Dining Room to Hall" and "Library to Hall", it has 8 runs, and the tape allows 7. It's still a proof, and is picked as README.md says.

README.md's third open question didn't come true here. A tab that ran the version before links (95a496c), and was left open while this version set a game aside, said "Your changes couldn't be saved on this device" at its next move. The game that was set aside kept its measurement and its hint.

## 2027-01-08, again, at d056199

The code is the same as in the review above, so its bug still stands. This one looked elsewhere.

### What was tried

All of it was in the built page, in Chromium.

- **Presses and gestures.** Double clicks and double taps on 16 controls, held keys in the notebook, drags and a pinch that start on a control, and Escape after clicking elsewhere. None spent tape or moved a wardrobe by mistake. In 144 random games at three sizes, no room, wardrobe or handle had its middle under another control. There was no error in 5,200 random presses, keys and resizes, with the animations on.
- **Hints, "Why?" and the report,** in deals 1 to 120 of every house. A third of those games followed the hints, which always settled it and never spoke of a hunch. Each of 4,382 "Why?"s, and each report, lit as many tapes as it listed. No reading's label hid another's. The slowest press took 1 s.
- **The proved rules, as the page shows them.** In 144 games on deals up to 4294967295, every wardrobe's line and room's size along the way agreed with the real plan, and each ending was the right one.
- **Old saves.** 80 games that were begun in builds of fd42262 and dd07b7e opened with the same readings and verdicts, and came back from being set aside by a link. A tab that still ran dd07b7e said that it couldn't save, and didn't drop an unaided record.
- **Storage that fills up and then has room again,** with one tab and with two.
- **Looks.** The layout's measurements at 121 window sizes, and pictures in dark mode, forced colors, and at 320 x 568 and 568 x 320.

### Bug

**1. After one failed save, a save in another tab stops the first tab from saving, though the browser has room again.**

- *Input.* With nothing saved, open the page and measure "Hall, west to east" in Wren Cottage. Fill the site's `localStorage` with other keys, and measure "Dairy, west to east". The page rightly says "Your changes couldn't be saved on this device". Remove those keys, and dismiss the notice. Open `?house=farm&deal=41` in a second tab, and close that tab. In the first tab, measure "Bedroom to Nursery", move the Nursery wardrobe, and reload.
- *The right answer.* "Houses" has "Proved with 3 of 5" and "Unaided with 3" for Wren Cottage, as it does if the second tab is left out. README.md says that the page "keeps your progress in the browser". It allows losing moves only "while the browser can't save", or when two saves come in the same moment. Here the browser can save, as the second tab did, and that tab touched only another house. At the least, the player should be told that the new moves aren't being kept.
- *What it did.* It showed "Found, and proved" and both records, with no new notice, and saved none of it. After the reload, the cottage was "Under way", with 4 measurements left and no records.
- The loss isn't limited to that game. Going on to The Mermaid Inn in the first tab and measuring there wasn't saved either, and also got no notice.
- It happens with no link too, if the second tab just goes to Tallow Farm by "Houses". It doesn't happen if the second tab saves nothing.

### For the owner to decide

Each of these was seen.

- **"Your changes couldn't be saved" is said only once.** If it's dismissed while storage stays full, later moves get no notice, and "Houses" shows records that a reload then loses.
- **A hint that couldn't be saved can lead to an unaided record,** as README.md allows. Measure "Hall, west to east" in Wren Cottage, fill the storage, and ask for a hint. Free the storage, reload, take the run that it gave, and move the Nursery wardrobe. That's "No hints", and an unaided record of 2.
- **On a phone that's held sideways, the top half of the discovery is out of sight.** At 800 x 390, move Wren Cottage's Nursery wardrobe. The dialog opens scrolled to its button, with 125 of the picture's 250 px hidden, so the rocking horse has no head. It's much the same at 667 x 375.
