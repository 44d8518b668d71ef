# The Room That's Missing

A puzzle in HTML and SVG. Measure an old house from the inside with a limited tape, and find the secret room where the dimensions refuse to add up.

Pick a room on the family's sketch, and pull the tape along a wall or through lined-up doorways. The sketch stretches to fit. When two routes between the same walls disagree, it opens a void, and the notebook shows the sum. A chimney or a cupboard explains 3 to 5 ft, and a room takes 9 or more. "Why?" shows the measurements behind any of the notebook's verdicts. Then move one wardrobe, see what's behind it, and read the report on your game. There are eight houses, and playing one again hides its room in a new plan. "Copy link" sends a friend to the very same one. It works by mouse, touch or keyboard, and keeps your progress in the browser.

It's written in Stet, whose pages are experimental. It has only been tried in Chromium.

    stet run --watch       # serves it, with Node 22.15 or later
    stet prove             # proves the claims
    stet test              # runs the tests, some of them in Chromium
    stet test --scripts    # also runs the four scripts in site/test, with Python 3.10 or later
    slow/two_plans.sh      # runs two_plans.py with a full play of the four larger houses too

## The rules it keeps

These must always hold:

- All that the notebook deduces follows from the sketch, the player's measurements and the help.
- The wardrobe that moves is the one that the player said yes to.
- Every deal keeps its plan, and every saved game and verdict stays as it is. That includes the eight deals of Ravensmoor Hall that once changed, which stay as they now are.
- What the report marks as a proof is one: those lengths are real, they alone leave only the real wardrobe, and none can be left out.
- A game in which the player has been shown a hint is never called unaided.
- Until a wardrobe is moved, nothing on the page, "Why?" included, depends on a length that hasn't been measured.
- A link gives a friend the very plan that the player had.
- A link tells nothing but the house and the deal, whenever it's copied.
- Once the player has moved a wardrobe in a deal, they can never measure or move in that deal again, within the limits below.
- When the browser has room, each move that the page accepts is saved.
- The player can get back to every unfinished game that they've measured in, without knowing its number.

The owner allows these:

- A real plan may join two rooms that the sketch keeps apart, as in The Mermaid Inn's deal 75. The help says so.
- Where missing feet could be behind either of two things, the sketch shares them out. So a suspect's void may be drawn at 6 to 8 ft, or as large as a room, with the true range on its label.
- Two saves in the same moment may keep just one move, since a browser has no lock on its storage.
- Hints needn't rescue wasted tape.
- A hint is given even while the browser can't save, and is counted for as long as the page keeps its unsaved game. A reload then loses the hint along with any unsaved moves, so what's left of that game could be called unaided.
- A tab that still runs any earlier version can save over what that version doesn't know of: a hint, a game that was set aside, or the ending of a deal that the house has left. So such a game could be called unaided too, or be played again.
- A finished deal that a house left under an earlier version counts as unfinished, with any hints that were kept. Records stay.
- "Your changes couldn't be saved" is said just once while saves keep failing.
- A link can replace a save that can't be read.
- If another tab has played on in the same house, its game wins over one that couldn't be saved.
- An ending that couldn't be saved gives way to another tab's measurement or hint in the same deal, so the player can go on in a plan that they've seen. A record that the ending set stays.

### Showing the working

- **"Why?"** is beside each wardrobe whose line isn't "unknown", until one is moved. It lists the measurements behind that line and any sum that they make, lights their tapes, and offers the help's rules. They're chosen by going from the last measurement to the first, and dropping each one without which the line reads the same. One is open at a time. A second press, Escape, picking a room, or any change of game or measurements closes it. Opening one puts away a picked room. It costs no tape, and isn't a hint.
- **The report** comes with the real plan, whatever the ending, and is the same for the same game. It names the wardrobes that each measurement ruled out. If doubt was left, it gives further runs that would have settled it: one if one would do, else two if two would, else the runs that the hints would have given, less any that are spare. Those never count as taken. Its proof is what's left of the measurements and then the further runs, after dropping, from last to first, each one that isn't needed to leave only the real wardrobe.
- **A hint counts once it's shown.** Asking again before the next measurement is the same hint. The count is saved with the game, and a deal that hasn't been played starts at none. A proof with no hints is unaided, and "Houses" keeps the fewest measurements in one. A game that was begun before hints were counted says so, and can't be unaided.
- **Lit tapes and their list are on the screen together.** In a short, wide window, the notebook is beside the sketch. The notebook scrolls while the sketch stays in sight, unless the window is both under 30 rem high and under 34 rem wide. A zoomed sketch goes back to showing it all if a tape that has just been lit is cut off.

### The discovery

- **It opens with its whole picture, its title and "See the real plan" in sight,** whatever is behind the wardrobe, down to 568 x 320. In a short, wide window, the story is beside the picture.

### Links

- **"Copy link"** is there during a game and after it, and costs no tape. It copies the page's address, with `?house=cottage&deal=7` for the house and deal on the screen in place of any query or fragment, and says "Link copied". If the browser won't copy, the page shows the link instead, until that's dismissed or the house or deal changes. That's the only time that a deal's number is on the page.
- **A link goes straight to its house and deal,** as an ordinary game. The houses are `cottage`, `farm`, `inn`, `rectory`, `villa`, `grange`, `hall` and `manor`, and a deal is digits alone, from 0 to 4294967295. If a part is given twice, the first counts, and anything else in the address is ignored. The house keeps its records, and the other houses keep their games.
- **A link loses no game, and no hint.** If the house is on that deal already, its game stays as it is. Otherwise that game is set aside, and an unfinished one goes on where it left off when the house comes back to its deal.
- **A finished deal stays finished.** Its link shows its ending, real plan and report as they were, and changes no record.
- **"Play again" goes up to the next deal that isn't finished,** with 0 after 4294967295. If that one is under way, it goes on where it left off.
- **"Back to your earlier game"** is at the top of the notebook, during a game and after it, while the house on the screen has another unfinished game with a measurement in it. It acts as that game's link would. Of several, it takes the one that has been set aside longest, so pressing it again and again comes to each.
- **A link acts once.** It's taken out of the address, so a reload doesn't follow it again.
- **A link with a part that's missing or wrong** saves nothing. The page opens as it would without it, and says "That link doesn't lead to a house" until that's dismissed or the page is reloaded.

### Saving

- **Once the browser has room again, a tab's next move saves everything that it shows,** and keeps what other tabs did in other houses. That's so even if the save was erased meanwhile.
- **If another tab has changed the same house meanwhile,** the house is on that tab's deal, and each game that it played in is as it left it. The first tab keeps its games in the other deals, and the better of each record stays. A hint that it showed still counts, unless the other tab has finished that game.
- **A reload opens the house** where the player last measured, was given a new hint, moved a wardrobe or changed deal, or that they last entered, whichever came last, in any tab. Tabs that are open keep their own house. In a game whose hints weren't counted, a hint is new unless that tab has just given it.

### Proved

These are proved of the game's rules, which are in `site/src/rules` and `working.stet`. A proof says that an answer is right, and not that the code always gets to one. What's around the rules is only tested:

- Turning a house's map into its sketch, which is its list of rooms, walls and doorways.
- That the page calls on each rule when it should, and draws and words the answer rightly.
- Keeping games, hints and records in the browser's storage, and getting them back. The gaps that the owner allows, above, still apply.
- That a deal's number gives the same plan in a friend's browser, or in a later version. Links and saved games both rely on that.

A house is *possible* if it gives the readings so far and is as the help describes. Counting from the middle of one wall to the middle of another, each room and any courtyard takes at least 9 ft each way, one wardrobe hides 9 ft or more, each other wardrobe hides nothing or 3 to 5 ft, and each chimney or cupboard takes 3 to 5 ft. Rooms that adjoin share 3 ft of wall, doorways line up with their middles at least 3 ft from the wall on each hand, and the house takes at most 500 ft each way. `is_possible` in `findings.stet` has the exact words. That the help says the same is only tested.

- **Every measurement is a whole number of feet from one real plan.** It runs from the far wall of its first room to the far wall of its last, in one room or along one row of doorways, and includes the walls between. The plan doesn't change during a game.
- **The sketch honors every measurement taken.** However it stretches, neighbors stay side by side, though a void may open between them. Doorways still line up, and no void takes 1 or 2 ft. Nothing says that other rooms stay apart.
- **The sketch never borrows from what's unknown.** Two houses with the same family sketch and the same readings get the same drawing and the same deductions, whatever their real plans are.
- **The deductions rule out just what the readings do.** A wardrobe is a suspect if and only if it hides the room in some possible house, so the real room is never ruled out. Each range takes in every possible house, and each of its ends is met in one, so no wardrobe's range ends at 1 or 2 ft. A length that they call known is the real one.
- **A guess is never called a proof.** The ending is "proved" just when the wardrobe is the right one and no possible house has the room elsewhere. Otherwise the right one is a hunch, and any other is a miss. The lengths that are then revealed are the real ones.
- **A game's tape is limited,** and after one wardrobe has been moved, nothing more can be measured or moved in that game.
- **A plan that has been seen isn't played again.** No move, hint, link or "Play again" alters the measurements, the hints or the moved wardrobe of a finished deal, and a finished game replays as finished. An ending that wasn't saved can still be lost, as the owner allows. "Play again" goes up to the first other deal that isn't finished.
- **A saved game replays as the game that was recorded,** provided that no two runs share a title, which is only tested. Nothing that's saved can lengthen the tape. Saving one house leaves the others alone, and is refused if what's saved for that house has changed meanwhile.
- **What the report marks as a proof is one.** Each of its lengths is real, and is one of the player's or a further run. No possible house that gives them has the room elsewhere, and without any one of them, one does. There's a report just when a wardrobe has been moved. Which proof is picked, where there are several, is only tested. It needn't be the shortest, or fit in the tape.
- **The further runs settle the game, with none to spare.** Their lengths are real. There are none if there was no doubt, one if one would do, and otherwise two if two would. If there are more, they needn't be the fewest.
- **The measurements that "Why?" picks are the player's own, and alone give the very same line.** That it leaves out the ones that aren't needed is only tested.
- **A counted hint stays counted,** even if the house goes to another deal and comes back. Asking again before the next measurement adds nothing. The unaided record is the fewest measurements in a proved game that's known to have no hints, and a new deal keeps it. Spotting a game that was begun before hints were counted is only tested.
- **A link adds only a house and a deal to the page's address.** Those two read back as the same house and deal, and nothing is accepted for them but a house's name and digits up to 4294967295. That the address itself tells nothing more, and finding the two parts in a link, are only tested.
- **Following a link goes to its house and deal, and loses no game.** The house keeps its records, and the other houses keep their games. If the house is on that deal already, its game isn't changed. A game has the same measurements, hints and ending when its deal comes back, whatever is played meanwhile.
- **Putting unsaved moves together with other tabs' saves loses neither, but for a deal that both played in.** There the saved game's measurements and moved wardrobe win, and it keeps its hints. No saved ending is undone, given that the unsaved moves undid none, and the better of each record stays. That the page notices a failed save, and then saves it all, is only tested.
- **Each change to a house's game or deal, and each link, marks that house as the one to open.** A move that's refused doesn't. Entering a house, a hint in a game that doesn't count them, and the reload itself are only tested.
- **There's an earlier game to go back to just when another of the house's games is unfinished and has a measurement,** and it's one of those. That it's the one that has waited longest, so that each gets its turn, is only tested.

Claims in `app.stet` cover the whole page, and rest on Stet's experimental model of pages.

- **Only four steps on the page can build a plan, measure it or move a wardrobe.** They are dealing the game, replaying the saved moves, and the player's own measuring and moving. So nothing else can peek by trying a move on a copy of the game, or by dealing it again. That those four give nothing away is only tested.
- **The page moves a wardrobe only after it has asked about that one, and the player has said yes.** That the question names that wardrobe, and that it's then the one that's saved and drawn as moved, is only tested. That test covers every wardrobe of every house, as a suspect, ruled out and certain.
- **The step that shows a hint comes only after the step that counts it.** Only the hint button, dealing and the report can work out a hint. That the button shows it in no other way, and that the count is really kept, are only tested.
- **Just one step on the page writes to the browser's storage.** What it writes there is only tested.
- **The page puts nothing but a link on the clipboard.** That it's for the house and deal on the screen is only tested, and so is the link that's shown for copying by hand.

### Checked on every deal

It's proved that no game is dealt that breaks either of these rules, because each plan is checked. One that breaks the first stops the deal with an error, and one that breaks the second is thrown away for another. That every deal finds a good plan is only tested.

- **Exactly one void is large enough to be a room,** which is at least 8 ft each way inside, and it's behind a wardrobe. Every other void takes 3 to 5 ft. This counts the gaps that the sketch lists. A courtyard is outdoors, and isn't counted as a void.
- **The tape is enough.** Following the hints from the start leaves only one place for the room, and they know only what the player knows. That the page gives the very hints that were checked is only tested. The report relies on this: it checks that its further runs settle the game, and would stop with an error if even every run together didn't.

### Only tested

- Each sketch has the walls, neighbors, fixtures and runs of its map, and no two of its runs share a title. No two spaces can overlap in any plan or drawing. These tests cover all eight maps.
- The help gives every rule that the notebook uses. A slow model reads its figures out of the help's words, and gets the notebook's suspects and ranges in random games in every house.
- A plan shuts in no void but its listed gaps, and each sum's missing feet really are where it says.
- What's on the screen matches the figures. Floors, doorways, tapes, voids, labels and sums are read back in every house, and inked walls and the endings' words in the cottage. No reading's label covers another's. A stretch takes about a second to reach the newest measurement.
- The page gives nothing else away. In each house, two deals that measure the same have the same HTML, through hints, previews, "Why?" and confirmations, until a wardrobe is moved. At the gate, the four larger houses take all of their measurements, but try only one hint, room, "Why?" and wardrobe.
- When the keyboard gives the focus to a room, a wardrobe or a handle whose middle is outside the frame, the sketch pans to it at the same zoom, and again if a stretch ends with it outside. Otherwise the focus moves nothing, and nor does a press by mouse or finger.
- What "Why?" and the report show, which tapes they light, and which wardrobes each measurement is said to have ruled out. A slow model that tries every run and every pair agrees with the report in every house. Lists of up to ten are seen with their tapes at 360 x 640 and 800 x 390.
- Each of the eleven discoveries is whole in fourteen windows, from 568 x 320 and 320 x 568 up.
- The report takes under two seconds in four of Great Wyvern's deals, three of them among the slowest found. Those take about half a second on a desktop.
- While there's doubt there's a hint, and it's never for a length that's known. It says so when there's too little tape to finish its sum.
- Saving, reloading, and two tabs at once, with storage that fills up and has room again, and after Back. If a tab has missed another's moves or hints, its next move or hint is dropped, and it shows the newer game. A hint or a choice that another tab has overtaken is put away.
- A page that opens on a save that it can't read starts afresh, and says so until that's dismissed or something has been saved, which may be a move, a hint or a change of house. What a link saves as the page opens doesn't count. A page that's already open keeps its games, and saves them again with its next move.
- A friend who opens a copied link gets the same real plan, in every house. A link acts once, and a wrong one saves nothing. The link is shown and selected at 360 x 640 if the browser refuses to copy, or has no clipboard.
- Each deal keeps its plan. A saved game is only a deal's number and its moves, so a change to the maps, the builder, the deductions or the hints could change a player's readings, or where a link leads. `deals.tests` pins the first hundred deals of every house, four others, and Ravensmoor Hall's eight.

## Choices

- The tape is limited by the number of measurements, and not by their length, since being refused a long run would give its length away.
- Every wall is 1 ft thick. A void's figure counts the wall that closes it off, so 9 missing feet make a room 8 ft deep.

## The code

In `site/src`, `rules/` has no vars or views. Start at `game.stet`. `bounds.stet` keeps the least and the most that each length could be, `findings.stet` deduces from that, with `slivers.stet` to rule out voids of 1 or 2 ft, and `fit.stet` picks the drawing. `report.stet` makes the report, with `further.stet` to search for further runs. The houses are maps in letters, in `maps.stet`. `drawing/` turns all that into SVG, `working.stet` picks the measurements for "Why?", `visit.stet` and `choosing.stet` hold the state, `saving.stet` keeps it in the browser, with `rules/unsaved.stet` for moves that couldn't be saved, `links.stet` follows and copies links, and the rest are the page's views and words.

The page uses Stet's look, icons, dialogs and zoomable frame, and a toast for "Link copied". It leaves out `data_table`, since the notebook has only short lists with nothing to sort or filter. It leaves out tooltips, since findings should stay in the notebook and be readable by touch. The notices for an unreadable save, a wrong link and a link to copy by hand are the look's `alert`, since a toast that stayed would cover part of a phone's screen. "Why?" opens in the notebook and not in a popover or a dialog, which would cover the lit tapes on a phone. It leaves out `shortcuts`, since the only one is Escape.
