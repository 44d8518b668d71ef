# The Room That's Missing

A puzzle in HTML and SVG. Measure an old house from the inside with a limited tape, and find the secret room where the dimensions refuse to add up.

Pick a room on the family's sketch, and pull the tape along a wall or through lined-up doorways. The sketch stretches to fit. When two routes between the same walls disagree, it opens a void, and the notebook shows the sum. A chimney or a cupboard explains 3 to 5 ft, and a room takes 9 or more. Then move one wardrobe, and see what's behind it. There are eight houses, and playing one again hides its room in a new plan. It works by mouse, touch or keyboard, and keeps your progress in the browser.

It's written in Stet, whose pages are experimental. It has only been tried in Chromium.

    stet run --watch    # serves it, with Node 22.15 or later
    stet prove          # proves the claims
    stet test           # runs the tests, some of them in Chromium

## The rules it keeps

These are proved of the code in `site/src/rules`, for every call that returns.

- **Every measurement is a whole number of feet from one real plan,** including any walls that it passes through. The plan doesn't change during a game. Which two walls each run ends at is only tested.
- **Exactly one void is large enough to be a room,** which is 8 ft each way, and it's behind a wardrobe. Each plan is checked for this as it's built, and what's proved is that no plan that breaks it gets past the check. That the builder's plans do pass is only tested. A courtyard is outdoors, and isn't counted as a void.
- **The sketch honors every measurement taken.** It also keeps the limits that make rooms adjoin and doorways line up. Working out those limits from a house's map is only tested.
- **The sketch never borrows from what's unknown.** Two houses with the same family sketch and the same readings get the same drawing and the same deductions, whatever their real plans are.
- **The deductions never rule out the real room,** and a length that they call known is the real one. Moving the only suspect that's left finds the room. That they rule out as much as they should is only tested.
- **The tape is limited,** and after one wardrobe has been moved, nothing more can be measured or moved.

These are only tested.

- What's on the screen matches those figures: walls, tapes, labels, sums and endings. A stretch takes about a second to reach the newest measurement.
- No two spaces overlap, and each sum's missing feet really are where it says.
- Saving, reloading, and two tabs at once.
- The tape is enough. Before a plan is used, it's checked by playing it with the hints, which know only what the player knows. Hints can't win back tape that has been wasted.

## Choices

- The tape is limited by the number of measurements, and not by their length, since being refused a long run would give its length away.
- Every wall is 1 ft thick. A void's figure counts the wall that closes it off, so 9 missing feet make a room 8 ft deep.
- Where missing feet could be behind either of two things, the sketch shares them out and labels each with its range.

## The code

In `site/src`, `rules/` has no vars or views. Start at `game.stet`. `bounds.stet` keeps the least and the most that each length could be, `findings.stet` deduces from that, and `fit.stet` picks the drawing. The houses are maps in letters, in `maps.stet`. `drawing/` turns all that into SVG, `visit.stet` and `choosing.stet` hold the state, and the rest are the page's views and words.

The page uses Stet's look, icons, dialogs and zoomable frame. It leaves out `data_table`, since the notebook has only short lists with nothing to sort or filter. It leaves out toasts and tooltips, since findings should stay in the notebook and be readable by touch, and `shortcuts`, since the only one is Escape.
