# Hotel Noise Finder

Guests on three floors report a hum, and nobody can find it. This page helps a hotel's complaints team decide where to go and listen. You paint each night's rooms as disturbed, quiet or empty, and mark the machines and spaces that might be to blame. The page spreads sound through the building from each of those sources, and ranks them, alone and in pairs. It also shows which complaints are still unexplained, and which rooms to give light sleepers tonight.

The ranking goes by **fit**. A source fits 100% if it would have disturbed every guest who complained, and none who slept well. Each complaint that it misses lowers its fit, and so does each **false alarm**, which is a quiet room that it would have disturbed. The model's figures are plausible round numbers and weren't measured in a building, so take the ranking as advice.

## Running it

This serves the page and prints its address. It needs Stet, and Node 22.15 or later.

    stet run --watch

The page runs in the browser, with no server of its own. Your **case**, which is the hotel with its paint and its sources, is kept in the browser and can be saved to a file. Stet's pages are experimental, and this one has only been tried in Chromium.

## An example

The page opens on a finished case that you can explore. These steps build one from nothing.

1. Press **Start your own**. Enter 3 guest floors and 8 rooms on each side, and press **Start**.
2. In the row of nights, pick the one just before **Tonight**.
3. Five guests complained, so with **Disturbed** chosen, click rooms 201, 202, 203, 205 and 315.
4. Nobody slept in 204 or 206, so choose **Empty** and click those.
5. Everyone else heard nothing, so press **Rest slept well** on each of the three floors.
6. Press **Add a source**. Leave its kind as Pump, set Level to "Floor 2", In line with to "203, 204" and Side to "Corridor", and press **Save source**. You don't know its decibels, so leave **Not measured** ticked, and the page will work them out.
7. Add an Ice machine in the same way, on "Floor 1", in line with "101, 102", in the "Corridor".

The verdict now reads:

> Best explanation: **Pump**, 80% fit.
> 4 explained + 1 unexplained = 5 complaints.
> Pump fits best at 42 dB, 6 dB under its setting.

The ice machine fits only 23%, so the pump is the one to inspect. Room 315 is out of the pump's earshot, and is listed under **Unexplained complaints**. The key tags under **For light sleepers tonight** offer 116, 115, 314 and 114, best first.

From here you can pick any row of the ranking to see its sound in the building. You can untick a night when a source was off, or press **Where else could it come from?** to look for a source that nobody has marked. **How it works**, on the page, lists the keyboard shortcuts.

## What you can rely on

These three rules are proved for every case that the page can hold.

- **An empty room is never evidence of quiet.** A room that's painted empty counts toward no fit, and a room's quiet nights are just those painted quiet.
- **A source can't explain a complaint on a night when it was off.** Nor does it help its partner in a pair to explain one.
- **For every candidate, explained and unexplained complaints add up to the total painted.** A candidate is a source or a pair.

It's also proved that each candidate is ranked at the loudnesses that fit it best, and that the best fit comes first. No light sleeper is offered a room that has had a complaint, or that tonight's sources would wake them in, at their settings.

The proofs are about the calculations. That the page gives them the right things and shows their answers is only tested, as are all that you press, Undo and saving. The proofs also know only what you've entered, so a room is empty only if it's painted empty, and a source is off only if it's unticked. [Proofs and tests](#proofs-and-tests) has the details.

## The rules

### The hotel and its nights

- A hotel has up to 30 guest floors, with a basement, a ground floor and a roof. Each level has one corridor, with up to 20 rooms on each side. A bay is one room's width.
- A resize erases the marks of rooms that have gone. A source on the roof stays on the roof. One whose floor or bay has gone moves to the nearest, and stays there if the hotel grows again.
- Before you save a resize, the dialog counts those marks and names those sources. It doesn't name one that only follows the roof, or an elevator or a pipe riser that stays in its bay.
- A hotel with a blank name is "My hotel". The example stops being called an example once it's renamed.
- When the hotel is too wide for the window, buttons above it show which way there's more, and scroll there.
- A night has its evening's date, and ends six hours after midnight.
- A date that shows its month also shows its year, unless that's tonight's. **Back to tonight** appears whenever tonight isn't in the week on show.

### Painting

- A drag with the mouse starts on a room, and paints just the rooms that it crosses, as one step to undo. The pointer is taken to have gone straight between the places where it was seen. A room under a source's marker counts, but not one that's out of sight, or that only scrolls by under a still mouse.
- Escape drops a stroke that's under way, and so does leaving the window. A right click paints nothing.
- **A finger's drag scrolls, though the hint says "Click or drag".** A finger paints only by a tap, and a touch that stops the page gliding paints nothing.
- **Two sources in one room cover its middle,** where a click opens a source's form. Paint that room by its edge, by a drag or with the keyboard.
- **Rest slept well** paints a floor's unpainted rooms quiet for the night on show, and says how many it marked. It works with any brush, and is one step to undo. It's disabled when the floor has no unpainted room, and while a source's form is open. Tab reaches it, and a press leaves the focus on the floor's name.
- That button takes an unpainted room to have had a guest, so paint the complaints and the empty rooms first. Pressed for tonight, it leaves light sleepers no room on that floor but the empty ones.

### Presses and keys that paint nothing

- After a press on any button but a room, a second press at the same place paints nothing for half a second. **Rest slept well** and **Clear night** ignore it too. A press elsewhere paints at once.
- The half second runs from when the first press lifts until the second lands, and an ignored press on a room doesn't start it again. The same place is within 15 pixels for a mouse, or 30 for a finger or a pen.
- A room can get the focus without being chosen for paint: from a loose end's button, from such a second press, or when a message is dismissed. Then Enter or Space as the next key paints nothing, however much later. Nor does a key that's held down, or one Space after another. After that first key, Enter paints the room. Shift, Ctrl, Alt or Meta alone doesn't count as a key.

### Sources

- A hotel has up to 30 sources. Each is on unless it's unticked for that night, so a forgotten night off can give a source credit or blame that it hasn't earned.
- A source's **setting** is the loudness in its form, from 30 to 90 dB. One from **Add a source** takes its kind's usual loudness until it's saved, or until you set one, by the slider or by the suggestion. Choosing a kind changes no other setting.
- Every new source starts as not measured. Those in the opening example, and in cases from before there was a tick, are measured. While any is measured, the ranking offers **Treat all as unmeasured**, which is one step to undo.
- A form previews its source alone, at its setting, and suggests a loudness if one would fit better. The suggestion is the softest of the best from 30 to 90 dB, so it may lie beyond the range that the ranking tries.
- No two sources share a name. One that's saved under another's name, typed or left blank, gets the lowest free number from 2, as in "Elevator 2". Names are compared exactly, after trimming any kind of space. If a file or a saved case has twins, the first keeps its name and the later ones are numbered in order.
- If a source is changed or removed while its form is open, by an Undo or in another tab, the form refuses to save or remove it.

### Sound

- Sound takes its easiest route. It loses 8 dB at a floor, 7 at a wall, 5 at a door, and 4 along each bay of corridor. An elevator or a pipe riser is as loud on every level.
- The power of several sources adds up. 30 dB disturbs a guest, and 25 dB wakes a light sleeper.
- **Forced colors, or high contrast, hide the sound in the drawing.** Pointing at a room still gives its level, in the readout below.

### The ranking

- Fit is `explained / (complaints + false alarms)`, rounded down, but at least 1% if anything is explained.
- The best fit comes first. A tie goes to a single source, then to whichever explains more, then to whichever has fewer false alarms, and then to the least total change from the settings.
- A measured source is ranked at its setting. An unmeasured one is **fitted**: it may be any whole number of decibels from 10 under its setting to 20 over, within 30 to 90, and is the same on every night. A pair is fitted together, so a source may have a different loudness in each row. Among equal fits, in whole percents, the least total change wins, then the softer for the source that's listed first, and then for the other.
- Each row gives its fitted loudnesses, and the verdict adds how far each is from its setting. The drawing, the readout, the loose ends and the search go by those of the candidate on show. The list of sources shows the settings, which fitting never changes.
- A pair makes the shortlist if it fits better than both of its sources do alone. If one of them is unmeasured, it has to fit at least 10 points better than the best single source in the hotel, unless no single source explains anything.
- The best explanation is the shortlist's top row, unless nothing is explained. If you pick a pair that fits better, the verdict says why it was passed over.

### Loose ends, and the search for an unmarked source

- The loose ends are the unexplained complaints and the false alarms of the candidate on show, newest first. Each one's button shows its night and its room.
- **Where else could it come from?** opens a form on a guess, at the spot and loudness that best fit the complaints and quiet rooms that are out of that candidate's earshot. Of equally good guesses, it takes the softest.
- **The search tries no elevator, pipe riser or night off,** though one of those may fit far better.
- **A third source can't join a pair.** So a complaint that the best pair misses may still be listed as unexplained after you've saved a guess for it.
- **A saved guess counts as any source does.** It can free the rooms beside a complaint for light sleepers before anyone has looked, so have someone look before you save it.

### Rooms for light sleepers

- A room is offered just when it's under 25 dB with all of tonight's sources running, has never had a complaint, isn't occupied tonight, and isn't beside an unexplained complaint. Beside means next door, across the corridor, above or below.
- There are no bookings, so a room counts as occupied only if it's painted quiet or disturbed tonight. A complaint never expires, and holds its room back until it's erased.
- The rooms are ordered by confirmed quiet nights, then by tonight's level, and then by distance from an unexplained complaint.
- The advice relies on the best explanation, at its fitted loudnesses, only if it fits 50% or more and some room is confirmed quiet, on any night. Otherwise the panel says why not, and every complaint counts as unexplained.
- Each source of the best explanation counts at the louder of its setting and its fitted loudness, even if the explanation is in doubt. Every other source counts at its setting, whichever row is picked.
- **A rival that ties with the best explanation counts only at its setting,** so a light sleeper can be offered a room that it would make loud. If the verdict says that another "fits just as well", pick that row and point at the room to see its level.

### Undo and saving

- Undo goes back 100 steps, and is emptied by a reload or by a change in another tab. An Undo or a Redo that swaps the whole case shows that case's last painted night, or tonight if it has none. Any other leaves the night alone.
- A reload loses a half-filled form, and a killed browser may lose its last minute of saves.
- A browser holds about 65,000 marks. If it's full, the page keeps a warning in view, and the case can still be saved to a file.
- A file or a saved case is refused if it breaks the limits above, has a mark or a source outside its building, or has two sources with one id, which is the number that the page knows a source by.
- If the saved case can't be read, the page opens on the example. If it goes bad while a hotel is open, that hotel stays on show. A warning says which has happened, and the browser keeps the unreadable text.
- For as long as it does, **Save the unreadable case**, in the Hotel menu, downloads that text exactly. If there are several, it downloads a file for each, though the browser may ask first, and Chromium stops at ten.
- **An unreadable case that takes over half of the browser's storage stops all saving,** with a warning. The page can't discard it, so keep your work in a file.

### Speed

A stroke takes about 0.3 s with 300 rooms painted for two weeks and 12 unmeasured sources, or 0.5 s if every source can reach every room. With the largest hotel painted for a month and 30 sources, it takes about 4 s if they're measured, 6 s if they aren't, and 8 s if they can also reach every room. **Rest slept well** takes about as long as a stroke.

## Proofs and tests

The proofs go by the model's sound, and don't rule out the page crashing or hanging before it answers. Arithmetic, indexes and the limit of 30 sources in a sum are checked as it runs.

| | Proved | Only tested |
|-|-|-|
| Sound | It takes the easiest route. One running source disturbs a room just when 30 dB arrives. Two do if each brings 27 dB, and don't if both bring less. | The size of each loss, the table from decibels to power, and the sum of three or more sources, on which the light sleepers' levels depend. |
| Ranking | The rules for fit, fitting, order, the shortlist and the best explanation. Each source and each pair is ranked once. Fitting never does worse than the settings. | The tabs, the verdict's warnings and notes, and following a pick. |
| Loose ends | They're just the right rooms, once each and newest first, and as many as the ranking says. | The order within a night, and the reasons given. |
| Suggestion and search | The suggestion is the softest of the best. There's a guess just when a complaint is unexplained, and nothing that the search tries fits better. Both count as the ranking does. | That the softest of equally good guesses is taken. |
| Light sleepers | Which rooms are offered, how loud each source counts, and the order by quiet nights and level. No room reads quieter than the settings make it. | That the advice is given the best explanation. The tie by distance, and the note of doubt. |
| Changes | Painting, **Rest slept well** and its count, clearing a night, ticking a source's night, and treating all as unmeasured. Each changes nothing else. | Which presses and keys paint, when a button is disabled, and the focus. |
| Resizing | Which marks are kept, where the sources go, and which count as moved. | That the dialog names those, and renaming the hotel. |
| A source's form | Save and Remove touch no mark and no other source. They're refused just when the source has gone or changed, other than by a resize or in its nights off, or would be the 31st. Save stores the kind, spot, loudness and tick, and keeps the nights off. When the loudness follows the kind. | That the name is the one typed, or the kind's if it's blank. That a new source starts unmeasured, and what each field does. |
| Names | A source keeps its name, or gets the lowest free number. Of a file's twins, only the later ones are renamed. | How names are compared and numbers written, and which numbers a file's twins get. |
| A case | Nothing lies outside the building, and no two sources share a name or an id. There's always an id free. A case that the page made is read back unchanged. | The JSON text, including older cases. That the next id passes over a removed source's, though it can come back after an Undo, in another case, or if a file has used up the ids. |

The tests compare sound, fitting, drags and the night on show with slow, plain models. Page tests read back two small cases that were worked out separately, and the example above. They also cover two tabs at once, full storage, unreadable cases, a phone's screen and the largest hotel. Fingers and pens have only been tried in Chromium's emulation, and a pen on a touch screen not at all. No test limits a stroke's time.

## The code

    stet test           # needs Chromium, and with --scripts it runs test/ too
    stet prove
    stet release        # writes the site to site/dist

It's all in site/src.

- **The rules** have no vars or views. They're `building`, `sound`, `source`, `names`, `evidence`, `candidate`, `fitting`, `ranking`, `refuges`, `search`, `casebook` and `draft`. The lemmas for `fitting` are in `proofs/`.
- **The case** is saved by `store`, and `history` undoes and redoes its changes. `edits` makes each change within a case, `cases` swaps one for another, and `rescue` deals with one that can't be read.
- **What's on show** is in `clock`, `calendar`, `inquiry`, `painting`, `drafting` and `cursor`. `app` puts the views together.
- **Whether a press or a key paints** is decided in `gestures`. `tracing` and `lines` find the rooms that a drag crosses, by the ids in `landmarks`.
- **The tests** are filed by subject. They share values from `fixtures`, cases from `hotels`, actions from `steps`, and ways to read the page from `readings`. The scripts in test/ try a glide and a pen, which a page test can't.

The page uses Stet's look, data tables, tabs, menus, dialogs, toasts, tooltips, shortcuts, file button, icons and undo. It leaves out three parts that might seem to fit:

- extra/zoomable pans on a drag, which here has to paint. A large hotel scrolls instead.
- extra/panes would have nothing to resize, since the two columns follow the window and stack on a phone.
- widgets/list_keys moves along one axis, and the rooms need two.
