# Reviews

## 2027-01-08, at 64db8f9

### What was tried

- **The built page in Chromium, with real presses.** 28 odd addresses, the last deal and "Play again" after it, Back and Forward, blocked and full storage, a save that's cut short, a clipboard that's refused or missing, double clicks, a held Enter, and pictures at 360 x 640, 800 x 390 and 1280 x 800.
- **Two tabs,** through 1,250 random presses, links and reloads. No hint or unfinished game was lost, and there was no error.
- **The rules, in a native build.** 8,000 random games on random deals, 1,000 in each house. There was always a hint while there was doubt, no drawn spaces overlapped, and each sum matched the real plan. The slowest report took 0.3 s when it was played again in Chromium. For every wardrobe, about half or more of the plans that are built can be dealt, so no link is likely to name a deal that fails.

### Bug

**1. A reload opens the house that was last entered, and not the one that was last played.**

- *Input.* With nothing saved, open the page and measure "Hall, west to east" in Wren Cottage. Open `?house=farm&deal=41` in a second tab, as a link in a mail would, and close that tab without playing. In the first tab, measure "Bedroom to Nursery", and reload.
- *The right answer.* Wren Cottage, with 3 measurements left. The ticket says "A link acts once, so a later reload opens whatever I was last playing", and README.md says the same.
- *What it did.* It opened Tallow Farm, with 6 measurements left. The cottage's game isn't lost, and can be reached by "Houses".
- It also happens in one tab: open the link there, press Back, which brings back the cottage, measure, and reload. And it happens with no link, if the second tab goes to Tallow Farm by "Houses".

### For the owner to decide

README.md names or allows each of these, and each was seen.

- **A link can put an unfinished game out of reach.** Measure in Wren Cottage, and open `?house=cottage&deal=7`. Nothing says that a game was set aside, and "Houses" goes back to "3 wardrobes". The way back is a link to the old deal, whose number the player never saw unless they copied its link. "Play again" only counts upward. A tab that has the old game open changes to the new deal too, without a word.
- **A record can be set by copying the answer.** In Wren Cottage's deal 1, move the Parlor wardrobe, read the report's proof, and press "Play again". Open `?house=cottage&deal=1`, take those two runs, and move the Nursery wardrobe. That sets both records at 2, the unaided one included, and they can't be cleared.
- **"Play again" can deal a plan that has been seen,** though the ending promises "a new plan". Finish deal 1, open `?house=cottage&deal=0`, finish that, and press "Play again". So it takes no wish to cheat to set such a record.
- **A friend's link can open on the answer.** If the house is on that deal and it's finished, the link shows the ending and the real plan, with no new game. That's likeliest for a house's first deal, which everyone plays.
- **A link replaces a save that can't be read, before the player has done anything.** The notice shows, and the old text stays in the browser under `missing-room.unread`, but the page has no way to get it back.
- **The report's proof can be longer than the tape.** It was in 82 of the 8,000 games. At `?house=rectory&deal=715374392`, after "Dining Room to Hall" and "Library to Hall", it has 8 runs, and the tape allows 7. It's still a proof, and is picked as README.md says.

README.md's third open question didn't come true here. A tab that ran the version before links (95a496c), and was left open while this version set a game aside, said "Your changes couldn't be saved on this device" at its next move. The game that was set aside kept its measurement and its hint.
