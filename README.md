# The Room That's Missing

This is a puzzle for anyone who has dreamed of a hidden room. You have a family's sketch of an old house, with all its proportions wrong, and a tape that's good for only a few measurements. You find where the lengths refuse to add up, and move one wardrobe to see whether the room is behind it.

There are eight houses. The game is a web page that works by mouse, touch or keyboard, and keeps your progress in the browser. It's written in Stet, whose pages are experimental, and has only been tried in Chromium.

## Play a first game

You need Stet, and Node 22.15 or later. Run this in the project's folder, and open http://127.0.0.1:8080.

    stet run --watch

On a first visit, the page opens in Wren Cottage with 5 measurements left. The notebook, next to the sketch, keeps track of what you know.

1. Press the Hall on the sketch, and then "Hall, west to east" in the notebook. The tape reads 46 ft, and the sketch stretches to fit.
2. Press the Nursery, and then "Bedroom to Nursery". That's the same stretch of the house, but it reads 37 ft. The notebook says "9 ft is missing. It’s behind the Nursery wardrobe."
3. Press the Nursery's wardrobe, and then "Move it". You find "The birthday present".
4. Press "See the real plan". The ending is "Found, and proved", with a report on your game below it.

A chimney or a cupboard explains only 3 to 5 missing feet, so 9 had to be a room. "Play again" hides the room in a new plan, "Houses" goes to another house, and "Copy link" lets a friend try your plan.

## The words used here

- A *deal* is one real plan of a house, which follows from the deal's number. A *game* is what the player has done in one deal.
- A *run* is a place to lay the tape, in one room or along one row of doorways. Measuring it gives a *reading*.
- A *void* is a closed space behind a wardrobe, a fireplace or a cupboard. Its figure counts the 1 ft wall that closes it off, so 9 missing feet make a room 8 ft deep.
- A *suspect* is a wardrobe that could still hide the room.
- A plan is *possible* if it gives the readings so far, and is as "How to play" describes. Counting between the middles of walls, each room and any courtyard takes at least 9 ft each way, one wardrobe hides 9 ft or more, each other wardrobe hides nothing or 3 to 5 ft, and each chimney or cupboard takes 3 to 5 ft. Rooms that adjoin share 3 ft of wall, doorways line up with their middles at least 3 ft from the wall on each hand, and the house takes at most 500 ft each way. `is_possible` in `findings.stet` has the exact words.

## The rules, and how each is checked

**The rules in bold must always hold,** apart from the [allowances](#what-the-owner-allows) below.

A *proved* rule holds for every input, though the proof doesn't say that the code always gets to an answer. Proofs about the whole page rest on Stet's experimental model of pages. A rule that's *only tested* has been tried on chosen and random examples. For every proved rule, it's only tested that the page calls on it when it should, draws and words its answer rightly, and gets back from the browser what it saved there.

### The house and its deals

Each plan is checked as it's dealt, and it's proved that none is dealt that breaks these two rules:

- Exactly one of the voids that the sketch lists is large enough to be a room, which is at least 8 ft each way inside, and it's behind a wardrobe. Every other void takes 3 to 5 ft, and a courtyard isn't a void. A plan that breaks this stops the deal with an error.
- The tape is enough, since following the hints from the start leaves only one suspect. A plan that breaks this is thrown away for another.

These are only tested:

- **Every deal keeps its plan, in any browser and any later version, and every saved game and verdict stays as it is.** That includes the eight deals of Ravensmoor Hall that once changed, which stay as they now are.
- Every deal finds a good plan, and the page gives the very hints that were checked.
- Each sketch has the walls, neighbors, fixtures and runs of its map, and no two of its runs share a title. No two spaces overlap in any plan or drawing, and a plan shuts in no void that the sketch doesn't list.

### Measuring and the sketch

These are proved:

- Every reading is a whole number of feet from one real plan, which doesn't change during a game. It goes from the far wall of the run's first room to the far wall of its last, and includes the walls between, which are each 1 ft thick.
- A game has a limited number of measurements, whatever has been saved. Their length isn't limited, since being refused a long run would give its length away.
- The sketch honors every reading. However it stretches, neighbors stay side by side, though a void may open between them, and other rooms needn't stay apart. Doorways still line up, and no void takes 1 or 2 ft.

These are only tested:

- **Until a wardrobe is moved, nothing on the page, "Why?" included, depends on a length that hasn't been measured.** Two parts of that are proved. The same sketch and readings always give the same drawing and deductions. And nothing can build a plan, measure it or move a wardrobe except dealing, replaying a save and the player's own moves.
- The floors, doorways, inked walls, tapes, voids, labels and sums on the screen match the figures, and no reading's label covers another's. A stretch takes about a second.
- When the keyboard gives the focus to a room, a wardrobe or a tape's handle whose middle is outside the frame, the sketch pans to it at the same zoom, and again if a stretch ends with it outside. Otherwise the focus moves nothing, and nor does a press by mouse or finger.

### The notebook and "Why?"

These are proved:

- **All that the notebook deduces follows from the sketch, the readings and the help.** A wardrobe is a suspect just when it hides the room in some possible plan, so the real room is never ruled out. Each range of lengths takes in every possible plan, and each of its ends is met in one, so a length that's called known is the real one. That the help describes just the possible plans is only tested.
- The readings that "Why?" gives for a wardrobe's line are the player's own, and they alone give that very line.

These are only tested:

- When two routes between the same walls disagree, the notebook shows the sum, and the missing feet really are where it says.
- "Why?" is beside each wardrobe whose line isn't "unknown", until one is moved. It lists its readings and any sum that they make, lights their tapes, and offers the help's rules. It picks them by going from the last to the first, and dropping each one without which the line reads the same. It costs no tape, and isn't a hint.
- One "Why?" is open at a time, and opening it puts away a picked room. A second press, Escape, picking a room, or any change of game or measurements closes it.
- Lit tapes and their list are on the screen together. The notebook scrolls while the sketch stays in sight, unless the window is both under 30 rem high and under 34 rem wide. In a short, wide window, it's beside the sketch. A zoomed sketch goes back to showing it all if a tape that has just been lit is cut off.

### Hints

These are proved:

- **A game in which the player has been shown a hint is never called unaided.** The proof is that a hint is counted before the step that shows it, and then stays counted. Only the hint button, dealing and the report can work one out. That the button shows it in no other way, and that the page really keeps the count, are only tested.
- A deal that hasn't been played starts at no hints. Asking again before the next measurement is the same hint.

These are only tested:

- While there's more than one suspect, there's a hint. It knows only what the player knows, and is never for a length that's known. It says so when there's too little tape to finish its sum.
- A game that was begun before hints were counted says so, and can't be unaided.

### The ending and the report

These are proved:

- **The wardrobe that moves is the one that the player said yes to.** The proof is that the page asks about that one and gets a yes. That the question names it, and that it's then the one that's saved and drawn as moved, is only tested.
- **Once the player has moved a wardrobe in a deal, they can never measure or move in that deal again.** No later move, hint, link or "Play again" alters that game's measurements, hints or ending.
- The ending is "proved" just when the wardrobe is the right one and no possible plan has the room elsewhere. Otherwise the right one is a hunch, and any other is a miss. The lengths that are then revealed are the real ones.
- A house's records, which "Houses" shows, are whether its room has been found, the fewest measurements in a proved game, and the fewest in an unaided one, which is a proved game with no hints. A change of deal keeps them.
- There's a report just when a wardrobe has been moved. If doubt was left, it gives further runs that would have settled it, with their real lengths and none to spare. It gives one if one would do, and otherwise two if two would. Any more needn't be the fewest. That every run together settles the game is checked on every call, and the report would stop with an error if not.
- **What the report marks as a proof is one: those lengths are real, they alone leave only the real wardrobe, and none can be left out.** Each is one of the player's readings or a further run. The proof needn't be the shortest, or fit in the tape.

These are only tested:

- What's behind the wardrobe opens with its whole picture, its title and "See the real plan" in sight, in windows down to 568 x 320 and 320 x 568. In a short, wide window, its story is beside the picture.
- The report comes with the real plan, whatever the ending, and is the same for the same game. It names the wardrobes that each measurement ruled out, and lights the tapes of its proof. It takes under two seconds in the slowest deals that have been found.
- Where two further runs wouldn't do, the report gives those that the hints would have, less any that are spare. Further runs never count as taken. Its proof is what's left of the readings and then the further runs, after dropping, from last to first, each one that isn't needed.

### Links, and going from deal to deal

These are proved:

- **A link tells nothing but the house and the deal, whenever it's copied.** It's the page's address with an ending such as `?house=cottage&deal=7`, and the page copies nothing else. That any other query or fragment is left out of the address is only tested.
- **A link gives a friend the very plan that the player had.** The proof is that its two parts read back as the same house and deal, and that following it goes there. That it's made from the house and deal on the screen is only tested. The houses are `cottage`, `farm`, `inn`, `rectory`, `villa`, `grange`, `hall` and `manor`, and a deal is digits alone, from 0 to 4294967295.
- Going to a deal loses no game, in that house or another. If the house is on that deal already, nothing in it changes. Otherwise its game is set aside, and has the same measurements, hints and ending when its deal comes back.
- "Play again" goes up to the next deal that isn't finished, with 0 after 4294967295.

These are only tested:

- **The player can get back to every unfinished game that they've measured in, without knowing its number.** "Back to your earlier game" is at the top of the notebook, during a game and after it, and acts as such a game's link would. It takes the one that has been set aside longest, so each gets its turn. It's proved that it has a game to offer just when the house on the screen has another such game.
- When the player leaves a game, any picked room, hint or "Why?" is put away. It's proved that each way of leaving calls the step that does so.
- "Copy link" is there during a game and after it, costs no tape, and says "Link copied". If the browser won't copy, the page shows the link, selected, until that's dismissed or the house or deal changes. That's the only time that a deal's number is on the page.
- A link opens an ordinary game, or a finished one's ending, real plan and report. If a part is given twice, the first counts, and anything else in the address is ignored. It's then taken out of the address, so a reload doesn't follow it again.
- A link with a part that's missing or wrong saves nothing. The page opens as it would without it, and says "That link doesn’t lead to a house" until that's dismissed or the page is reloaded.

### Saving, and several tabs

These are proved:

- A saved game replays as the game that was recorded, provided that no two runs share a title.
- Just one step on the page writes to the browser's storage, though what it writes is only tested.
- Saving one house leaves the others alone. If a tab has missed another's change to that house, its next move or hint is refused.
- When a tab has moves that it couldn't save, they're put together with what other tabs have saved, and a house that only one side changed is as that side left it. If both changed it, the house is on the other tab's deal, each game that the other tab played in has that tab's moves and hints, and the first tab keeps its other games. A hint that the first tab showed still counts, unless the other has finished that game. The better of each record stays, and no saved ending is undone, given that the unsaved moves undid none.

These are only tested:

- **When the browser has room, each move that the page accepts is saved.** After a save has failed, the next move with room saves everything that the tab shows, even if the save was erased meanwhile.
- A tab that has missed another's change, as one that Back brings back may have, shows the newer game once its move has been refused. A hint or a choice that another tab has overtaken is put away.
- A reload opens the house where the player last measured, was given a new hint, moved a wardrobe or changed deal, or that they last entered, whichever came last, in any tab. Tabs that are open keep their own house. In a game whose hints weren't counted, a hint is new unless that tab has just given it. It's proved that each link, and each change to a game or a deal, marks its house for the reload, and that a refused move doesn't.
- A page that opens on a save that it can't read starts afresh, and says so until that's dismissed or a move, a hint or a change of house has been saved. What a link saves as the page opens doesn't count. A page that's already open keeps its games, and saves them again with its next move.

## What the owner allows

- A real plan may join two rooms that the sketch keeps apart, as in The Mermaid Inn's deal 75. The help says so.
- Where missing feet could be behind either of two things, the sketch shares them out. So a suspect's void may be drawn at 6 to 8 ft, or as large as a room, with the true range on its label.
- Hints needn't rescue wasted tape.
- Two saves in the same moment may keep just one move, since a browser has no lock on its storage.
- "Your changes couldn't be saved" is said just once while saves keep failing.
- A hint is given even while the browser can't save, and is counted for as long as the page keeps its unsaved game. A reload loses the hint along with any unsaved moves, so what's left of that game could be called unaided, or be played on after its ending.
- A game that couldn't be saved gives way to another tab's play in the same house. Even its ending gives way to another tab's measurement or hint in the same deal, so the player can go on in a plan that they've seen. A record that the ending set stays.
- A link can replace a save that can't be read.
- A tab that still runs an earlier version can save over what that version doesn't know of, which may be a hint, a game that was set aside, or the ending of a deal that the house has left. Such a game could be called unaided, or be played again.
- A finished deal that a house left under an earlier version counts as unfinished, with any hints that were kept. Its records stay.

## The code

These commands check the program.

    stet prove             # proves the claims
    stet test              # runs the tests, some of them in Chromium
    stet test --scripts    # also runs the scripts in site/test, with Python 3.10 or later
    slow/two_plans.sh      # checks at every step that the larger houses give nothing away

`site/src/rules` has the rules, with no vars or views. Start at `game.stet`.

- `maps.stet` draws the houses in letters, and `houses.stet` deals them.
- `bounds.stet` keeps the least and the most that each length could be, `findings.stet` deduces from that, and `fit.stet` picks the drawing. `surveyor.stet` gives the hints, and `report.stet` makes the report.
- A game is kept as a `GameLog`, in `game_log.stet`. `diary.stet` holds each house's games and records, `save_format.stet` lays them out for the browser and explains older saves, and `unsaved.stet` merges what couldn't be saved.

The rest of `site/src` is the page. `app.stet` has the claims that cover all of it.

- `visit.stet` holds the game on the screen, `choosing.stet` what the player has picked, and `saving.stet` the save. `links.stet` follows and copies links, and `notices.stet` has the notices above the game.
- `sheet.stet`, `controls.stet` and `drawing/` are the sketch. `notebook.stet` is made of `wardrobes.stet`, `sum_bars.stet`, `ending.stet` and `report.stet`. `why.stet` shows the readings that `reasons.stet` picks, and shares `working.stet` with the report.

Page tests are filed by subject, and share the helpers in `steps.tests`. Any test of two tabs goes in `two_tabs.tests`, and any of an earlier version's save in `old_saves.tests`. The scripts share `site/test/browser.py`. A slow model, such as `pencil.tests`, keeps its own figures and is never merged with the code that it checks. Since a saved game is only a deal's number and its moves, a change to the maps, the builder, the deductions or the hints could change somebody's readings, so `rules/deals.tests` pins over a hundred deals of each house.

The page uses Stet's look, icons, dialogs, zoomable frame and toasts. It leaves out `data_table`, since its lists are short and have nothing to sort, and `shortcuts`, since its only one is Escape. It leaves out tooltips and popovers, since findings should be readable by touch and mustn't cover the lit tapes. Its notices are the look's `alert`, since a toast that stayed would cover part of a phone's screen.
