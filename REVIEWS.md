# Reviews

## January 8, 2027, of 202c652

I ran the built page in Chromium, at desk and phone sizes, and found two bugs. Neither is in a proved rule.

- **Against a model:** 200 random hotels, with a model written apart in Python. The shortlist, the pairs, the fitted loudnesses, the drawing, the loose ends and the light sleepers' rooms all agreed. So did Rest slept well, with its Undo and Redo.
- **Saved work:** replacing a case and getting it back, one file twice, and files that were cut short, empty or had a mark twice. Also a full browser with one tab and with two, and an unreadable case. Nothing was lost without a warning.
- **Input:** double presses, keys while a dialog or a form is open, odd names, and a ranking that shrinks while on its second page.
- **Size:** with 60,000 marks and 30 unmeasured sources in the largest hotel, a stroke or a search took about 6 s. With as many marks in 300 rooms, 110 strokes in a row didn't slow the page.

The Inn is the case in `site/src/steps.tests`.

### Bugs

**1. Choosing a kind overwrites a measured loudness.**

- **Input:** In The Inn, open Pump, which is measured. Set it to 54 dB, and save. Open it again, change Kind to Bar and then back to Pump, and save. By keyboard, that's Down, Down, Up, Up.
- **Right:** Pump is still 54 dB, and "No room is safe for a light sleeper tonight" still shows. The figure is the person's own measurement, they didn't touch the slider, and the kind is what it was.
- **Seen:** Pump is saved as measured at 48 dB. Rooms 208 and 209 are offered to light sleepers at 23 dB, though the real figure puts them over the waking level. The only sign in the form is that the slider and its figures move.
- **Also:** Arrowing from Pump down to Ice machine turns that 54 dB into 40. In the example, changing Lobby bar's kind to Other source turns its measured 54 dB into 45.

**2. Pressing a button twice paints the room that was under it, and can wipe out a complaint.**

- **Input:** On a touch screen of 390 × 800, have 10 floors with 20 rooms on each side, and 836 disturbed. Choose Quiet, and scroll the page down 700 pixels, so that "More to the right" floats over 836's row. Tap that button twice.
- **Right:** The hotel scrolls, and no mark changes. Both taps were aimed at a button that only scrolls.
- **Seen:** The button goes after the first tap, and the second saves 836 as quiet, with no message. With the Disturbed brush, it saves a complaint that nobody made.
- **Also:** On a first visit, press "Start your own", and double-click "Start". The hotel should be blank, but it has a complaint for tonight: in 119 at 1920 × 1080, and in 416 at 390 × 800. It depends on what lies under the button, and didn't happen at 1400 × 900 or 1280 × 800.

### For the owner to decide

These follow the rules as they're written, or are small, but could hurt a user.

- **A light sleeper can be given a room that an equally good explanation makes loud.** Take 2 floors with 6 rooms a side, with 105 disturbed and 212 quiet last night. Put two unmeasured sources on the ground level's street side: Bar at 54 dB in line with 105, off tonight, and Pump at 32 dB in line with 101. Both fit 100%, and the verdict says "Pump fits just as well". Only Bar counts at its fitted loudness, so 101 is offered at 24 dB, though Pump's row gives it 44. The light sleepers' panel has no warning. Should a tie put the advice in doubt?
- **Rest slept well makes a vacant room evidence of quiet, unless it was painted empty first.** It also works on tonight, before anyone has slept, and a new hotel opens on tonight. README.md and the help say to paint empty rooms first, but the button doesn't. Is that enough for the brief's "An empty room is never evidence of quiet"?
- **"Where else could it come from?" never tries an elevator, a pipe riser or a night off.** In 6 floors with 6 rooms a side, paint 105, 205 and so on to 605 disturbed, and the rest quiet. Its guess fits 37%, where an elevator in line with those rooms fits 100%. The form says that it "starts where it best fits".
- **An unreadable case that takes over half of the browser's storage stops all saving.** With 3.3 MB of such text, a good file opens but isn't saved, and a reload brings back the example. The page warns of this, but has no way to discard the old text.
- **Two sources in one room cover it.** Two elevators on the street side, which is where a new source starts, hide that room's number on every floor of a phone's drawing. A click on the room's middle opens a source's form and paints nothing, on a desk too.
- **A very quick drag skips rooms.** In the largest hotel, a drag over ten rooms in 0.25 s missed two, and one in 0.5 s missed none. Rest slept well would then make the missed rooms quiet.
