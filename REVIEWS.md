# Reviews

## January 8, 2027, of 202c652

I ran the built page in Chromium, at desk and phone sizes, and found two bugs. Neither is in a proved rule.

- **Against a model:** 200 random hotels, with a model written apart in Python. The shortlist, the pairs, the fitted loudnesses, the drawing, the loose ends and the light sleepers' rooms all agreed. So did Rest slept well, with its Undo and Redo.
- **Saved work:** replacing a case and getting it back, one file twice, and files that were cut short, empty or had a mark twice. Also a full browser with one tab and with two, and an unreadable case. Nothing was lost without a warning.
- **Input:** double presses, keys while a dialog or a form is open, odd names, and a ranking that shrinks while on its second page.
- **Size:** with 60,000 marks and 30 unmeasured sources in the largest hotel, a stroke or a search took about 6 s. With as many marks in 300 rooms, 110 strokes in a row didn't slow the page.

The Inn is the case in `site/src/steps.tests`.

### Bugs

**1. Choosing a kind overwrites a measured loudness.**

- **Input:** In The Inn, open Pump, which is measured. Set it to 54 dB, and save. Open it again, change Kind to Bar and then back to Pump, and save. By keyboard, that's Down, Down, Up, Up.
- **Right:** Pump is still 54 dB, and "No room is safe for a light sleeper tonight" still shows. The figure is the person's own measurement, they didn't touch the slider, and the kind is what it was.
- **Seen:** Pump is saved as measured at 48 dB. Rooms 208 and 209 are offered to light sleepers at 23 dB, though the real figure puts them over the waking level. The only sign in the form is that the slider and its figures move.
- **Also:** Arrowing from Pump down to Ice machine turns that 54 dB into 40. In the example, changing Lobby bar's kind to Other source turns its measured 54 dB into 45.

**2. Pressing a button twice paints the room that was under it, and can wipe out a complaint.**

- **Input:** On a touch screen of 390 × 800, have 10 floors with 20 rooms on each side, and 836 disturbed. Choose Quiet, and scroll the page down 700 pixels, so that "More to the right" floats over 836's row. Tap that button twice.
- **Right:** The hotel scrolls, and no mark changes. Both taps were aimed at a button that only scrolls.
- **Seen:** The button goes after the first tap, and the second saves 836 as quiet, with no message. With the Disturbed brush, it saves a complaint that nobody made.
- **Also:** On a first visit, press "Start your own", and double-click "Start". The hotel should be blank, but it has a complaint for tonight: in 119 at 1920 × 1080, and in 416 at 390 × 800. It depends on what lies under the button, and didn't happen at 1400 × 900 or 1280 × 800.

### For the owner to decide

These follow the rules as they're written, or are small, but could hurt a user.

- **A light sleeper can be given a room that an equally good explanation makes loud.** Take 2 floors with 6 rooms a side, with 105 disturbed and 212 quiet last night. Put two unmeasured sources on the ground level's street side: Bar at 54 dB in line with 105, off tonight, and Pump at 32 dB in line with 101. Both fit 100%, and the verdict says "Pump fits just as well". Only Bar counts at its fitted loudness, so 101 is offered at 24 dB, though Pump's row gives it 44. The light sleepers' panel has no warning. Should a tie put the advice in doubt?
- **Rest slept well makes a vacant room evidence of quiet, unless it was painted empty first.** It also works on tonight, before anyone has slept, and a new hotel opens on tonight. README.md and the help say to paint empty rooms first, but the button doesn't. Is that enough for the brief's "An empty room is never evidence of quiet"?
- **"Where else could it come from?" never tries an elevator, a pipe riser or a night off.** In 6 floors with 6 rooms a side, paint 105, 205 and so on to 605 disturbed, and the rest quiet. Its guess fits 37%, where an elevator in line with those rooms fits 100%. The form says that it "starts where it best fits".
- **An unreadable case that takes over half of the browser's storage stops all saving.** With 3.3 MB of such text, a good file opens but isn't saved, and a reload brings back the example. The page warns of this, but has no way to discard the old text.
- **Two sources in one room cover it.** Two elevators on the street side, which is where a new source starts, hide that room's number on every floor of a phone's drawing. A click on the room's middle opens a source's form and paints nothing, on a desk too.
- **A very quick drag skips rooms.** In the largest hotel, a drag over ten rooms in 0.25 s missed two, and one in 0.5 s missed none. Rest slept well would then make the missed rooms quiet.

## January 8, 2027, of eda9482

I looked where the review above didn't, with the built page in Chromium, and found one more bug. It isn't in a proved rule. The code hasn't changed since that review, so its two bugs stand.

- **Touch:** flicks, drags, two fingers and a wide fingertip. These were Chromium's emulated touches, and not a real phone's.
- **Stale views:** 3,000 random actions, with resizes and Undos under an open form. After every 30, the page matched a freshly opened tab. All 102 saves stored the kind, spot, loudness and tick that the form showed.
- **The browser:** going Back, and waking a frozen tab, after another tab had saved. Also blocked storage, five locales, time zones on both sides of the date line, and the mornings when the clocks change. Nothing was lost without a warning.
- **Input:** clicks and taps while the page is busy, shortcuts with nothing focused, Escape in a menu or a list, odd numbers for the hotel's size, and sorting the ranking. All held.
- **Long cases:** up to 1,500 nights, and up to 216,000 marks. Each file was opened, and saved back unchanged. With the most marks, a stroke took 7 s and a search 22 s.

### Bugs

**3. Touching the screen to stop a scroll paints the room under the finger, and can wipe out a complaint.**

- **Input:** On a touch screen of 390 × 800, open the example and choose Quiet. Flick the hotel upward, by 100 pixels in 70 ms. About 0.1 s after letting go, while the page is still gliding, touch it and lift to stop it. A touch about 280 pixels from the top, in line with 416, lands on 515, though that varies with the glide.
- **Right:** The page stops, and no mark changes. That's how people stop a scroll on a phone, and the room was only passing under the finger. Chromium doesn't count that touch as a click, and the same touch on "Rest slept well" doesn't press it.
- **Seen:** 515's complaint is saved as quiet, with no message, and the verdict counts 33 complaints in place of 34. That happened each of the six times that the touch landed on 515. Undo brings it back, if the person notices.
- **Also:** With Disturbed, the brush that the page opens with, it saves a complaint that nobody made, which keeps that room from light sleepers until it's erased. Sideways scrolls do it too. In a blank hotel of 3 floors with 20 rooms a side, stopping a flick along floor 3 put a complaint in 322 or 324, five times out of five.

### For the owner to decide

- **Saving the page's own guess frees the rooms beside a complaint.** Take 2 floors with 6 rooms a side and no sources, with 105 disturbed, and 103 and 212 quiet, last night. Light sleepers are kept out of 103, 106, 107 and 205. Press "Where else could it come from?", and save. The guess is a 30 dB source inside 105 itself, which fits 100%. All four rooms are now offered, 103 in second place, and only the form ever said that it was a guess. Should a guess count before someone has looked?
- **A third source can't join the best pair.** In the example, save the guess for 218. It's still listed as unexplained and "Out of earshot", and the button goes on to offer another guess, which is saved as "Unknown source 2". Nothing says that the first one covers it.
- **A loose end's button leaves the next key ready to paint.** In the example, choose Quiet, reach 218 under "Unexplained complaints", and press Enter twice. Or click it, and press Space to scroll. The focus has moved to the room, so the complaint is saved as quiet, and 118, 217 and 220 are offered to light sleepers. Both keys do paint a focused room, but a cure for bug 2 that's only about pointers would miss this.
- **A finger can't drag to paint, though the page says "Click or drag".** At 1024 × 768, with the whole hotel in view, a drag from 202 to 214 painted nothing. When two taps overlap, only the second paints. The page also says to point at a room for its sound, and a tap to do that paints it.
- **High contrast hides the sound.** With forced colors, loud and silent rooms look alike, and so do the key's two swatches. In the light theme, the chosen night's name is invisible, and the chosen row of the ranking can hardly be read.
