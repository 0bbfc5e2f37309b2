# Hotel Noise Finder

Guests on three floors report a hum, and nobody can find it. This page takes what the complaints team knows, spreads sound through the building from each suspect, and ranks single sources and pairs by how well they fit.

It's written in Stet, whose pages are experimental, and it has only been tried in Chromium. There's no server. A case is kept in the browser, and can be saved to a file.

    stet run --watch    # serves the page, with Node 22.15 or later
    stet test           # needs Chromium, and with --scripts it runs test/ too
    stet prove
    stet release        # writes the site to site/dist

## Using it

It opens on an example. **Start your own** gives you a blank hotel.

1. Pick a night, and click or drag over rooms to paint them **disturbed**, confirmed **quiet** or **empty**.
2. **Add a source** for each elevator, pump or bar, click where it stands, and untick the nights when it was off. Leave **Not measured** ticked unless you know its decibels, and the page works them out.
3. Read the ranking. Pick any row to see its sound in the building, and the complaints that it leaves unexplained. **Where else could it come from?** searches the hotel for a source that nobody has marked.
4. Give light sleepers the rooms on the key tags.

A drag with the mouse starts on a room, and paints just the rooms that it crosses, as one step to undo. The pointer is taken to have gone straight between each two places where it was seen. That includes a room under a source's marker, but not one that's scrolled out of sight, or that only scrolls by under a still mouse.

A finger paints only by a tap. Its drag scrolls, and a touch that stops the page gliding paints nothing.

Within half a second of a press on any button but a room, another press at the same place paints nothing. A press elsewhere paints at once. The half second runs from when the first press lifts until the second lands, and the same place is within 15 pixels for a mouse, or 30 for a finger or a pen. **Rest slept well** and **Clear night** ignore such a press too.

A loose end's button shows its night and gives its room the focus, but Enter or Space as the next key paints nothing, however much later. Nor does a key that's held down, or one Space after another, and Shift, Ctrl, Alt or Meta alone doesn't count as a key. After that first key, Enter paints the room. The same goes for a room that got the focus from a second press, or from dismissing a message.

**Rest slept well**, by each guest floor's name, paints that floor's unpainted rooms quiet for the night on show, and says how many it marked. Complaints stay as they are, and so do empty rooms, which had no guest to ask. So paint both first. A press works with any brush, and is one step to undo. The button is disabled when the floor has no unpainted room, and while a source's form is open. Tab reaches it, and a press leaves the focus on the floor's name.

Every new source starts as not measured. Those in the example, and in files and saved cases from before there was a tick, are measured. While any is measured, the ranking offers **Treat all as unmeasured**, which is one step to undo.

A source from **Add a source** takes its kind's usual loudness until it's saved, or until you set one, by the slider or by the suggestion. Choosing a kind changes no other loudness, so a saved source, measured or not, and a guess keep theirs.

Each row of the ranking gives its unmeasured sources' fitted loudnesses, and the verdict adds how far each is from its setting. The drawing, the readout, the loose ends and the search go by those of the candidate on show. The list of sources, and a form's preview and suggestion, go by the settings, which fitting never changes.

No two sources share a name. One that's saved under another's name, typed or left blank, gets the lowest free number from 2, as in "Elevator 2". Names are compared exactly, after trimming any kind of space. If a file or a saved case has twins, the first keeps its name and the later ones are numbered in order.

If a source is changed or removed while its form is open, by an Undo or in another tab, the form refuses to save or remove it. Undo goes back 100 steps, and is emptied by a reload or by a change in another tab. An Undo or a Redo that swaps the whole case shows that case's last painted night, or tonight if it has none. Any other leaves the night alone.

A resize erases the marks of rooms that have gone. A source whose floor or bay has gone moves to the nearest one, and stays there if the hotel grows again. Before you save, the dialog counts those marks and names those sources. It doesn't name one that only follows the roof, or an elevator or a pipe riser that stays in line with the same rooms.

When the hotel is too wide for the window, buttons above it show which way there's more, and scroll there.

A date that shows its month also shows its year, unless that's tonight's. **Back to tonight** appears whenever tonight isn't in the week on show.

If the saved case can't be read, the page opens on the example. If it goes bad while a hotel is open, that hotel stays on show. A warning says which has happened, and the browser keeps the unreadable case's text. For as long as it does, **Save the unreadable case**, in the Hotel menu, downloads that text exactly. If this has happened more than once, it downloads a file for each, though the browser may ask first, and Chromium stops at ten.

**How it works**, on the page, lists the keyboard shortcuts.

## Rules and limits

- **A source is on unless it's unticked.** That's the safe choice for tonight's advice, but a forgotten night off can give a source credit or blame that it hasn't earned.
- **There are no bookings, so an unpainted room counts as free tonight.** A room is only taken to be occupied if it's painted quiet or disturbed tonight.
- **Rest slept well takes an unpainted room to have had a guest.** A room that nobody slept in has to be painted empty, or it becomes evidence of quiet. Pressed for tonight, it leaves no room on that floor for light sleepers but the empty ones.
- **A complaint never expires.** It keeps its room from light sleepers until it's erased.
- **A night ends six hours after midnight.** It has its evening's date.
- **A reload loses a half-filled form,** and a killed browser may lose its last minute of saves.
- **A browser holds about 65,000 marks.** If it's full, the page keeps a warning in view, and the case can still be saved to a file.
- **A stroke takes about 0.3 s** with 300 rooms painted for two weeks and 12 unmeasured sources, or 0.5 s if every source can reach every room. With the largest hotel painted for a month and 30 sources, it takes about 4 s if they're measured, 6 s if they aren't, and 8 s if they can also reach every room. A press of **Rest slept well** takes about as long as a stroke.

## The model

Its figures are plausible round numbers, and weren't measured in a building. Take the ranking as advice on where to listen first.

- Each level has one corridor, with rooms on both sides. A hotel can have up to 30 guest floors of 40 rooms, and 30 sources.
- Sound takes its easiest route. It loses 8 dB at a floor, 7 at a wall, 5 at a door, and 4 along each room's width of corridor. An elevator or a pipe riser is as loud on every level.
- The power of several sources adds up. 30 dB disturbs a guest, and 25 dB wakes a light sleeper.
- Fit is `explained / (complaints + false alarms)`, rounded down, but at least 1% if anything is explained. A false alarm is a confirmed quiet room that the candidate would have disturbed. A tie goes to a single source, then to whichever explains more, then to whichever has fewer false alarms, and then to the least total change from the settings.
- Each candidate is ranked at the loudnesses that fit it best. An unmeasured source may be any whole number of decibels from 10 under its setting to 20 over, within 30 to 90, and is the same on every night. A pair is fitted together, so a source may have a different loudness in each row. Among equal fits, in whole percents, the least total change wins, then the softer for the source that's listed first, and then for the other.
- A pair makes the shortlist if it fits better than both of its sources do alone. If one of them is unmeasured, it has to fit at least 10 points better than the best single source in the hotel, unless no single source explains anything. The best explanation is the shortlist's top row. If you pick a pair that fits better, the verdict says why it was passed over.
- Rooms for light sleepers are ordered by confirmed quiet nights, then by tonight's level, and then by distance from an unexplained complaint.
- In that advice, each source of the best explanation counts at the louder of its setting and its fitted loudness, even if the explanation is in doubt. Every other source counts at its setting, whichever row is picked.
- The advice relies on the best explanation, at its fitted loudnesses, only if it fits 50% or more, and some room is confirmed quiet, on any night. Otherwise the panel says why not, and the advice counts every complaint as unexplained.

## What's proved

The proofs hold for every case that the page can hold. They share these limits:

- They cover the rules, and not the page. That the page gives each rule the right things, and shows its answer, is only tested.
- They know only what has been entered. A room is empty only if it's painted empty, and a source is off only if it's unticked.
- They go by the model's sound. The size of each loss, the table from decibels to power, and the sum of three or more sources are only tested. The light sleepers' levels depend on that sum.
- They don't rule out the page crashing or hanging before it answers.

The brief's three rules:

- **An empty room is never evidence of quiet.** A room that's painted empty is in none of the counts that make up a fit, and a room's quiet nights are just those painted quiet (`evidence.stet`, `refuges.stet`).
- **A source can't explain a complaint on a night when it was off.** Nor does it help its partner in a pair to explain one (`source.stet`, `evidence.stet`).
- **For every candidate, explained and unexplained complaints add up to the total painted** (`ranking.stet`).

The suggested loudness and the search for an unmarked source keep these rules too (`search.stet`). The search counts only the complaints that the candidate on show leaves unexplained.

| | Proved | Only tested |
|-|-|-|
| Sound | Sound takes the route that loses least. One source disturbs a room just when it's running and 30 dB arrives. Two disturb it if each brings 27 dB, and don't if both bring less. A room counts as disturbed just when its level reads 30 dB or more. | |
| Fit | It follows the formula above. It's 0% just when nothing is explained, and 100% just when there are complaints, all are explained, and there's no false alarm. | |
| Fitted loudness | Each candidate is ranked at the loudnesses that fit it best, of those that the model allows, and ties go as described above. Its figures are exactly those of sources measured at those loudnesses, and its fit is never worse than at the settings. Fitting leaves a measured source at its setting. | That the rows, the verdict, the drawing, the readout, the loose ends and the search use the fitted loudnesses. |
| Ranking | It has each source and each pair once, and nothing else. The best fit is first, and ties go as described above. If one candidate beats another on explained complaints or on false alarms, and loses on neither, it ranks higher. That's not promised for a pair against a single source. | The Singles and All pairs tabs. |
| Shortlist and verdict | The shortlist is the ranking without the pairs that miss the rule above. Its top row is the best explanation, unless no candidate explains anything. Only a pair with an unmeasured source can be passed over, and only if it gains under 10 points on the best single source. | The verdict's warnings, its note on a pair that was passed over, and following a pick. |
| Loose ends | The lists have just the unexplained complaints and just the false alarms, once each and newest first. Their sizes are the ranking's figures. | The order within a night, and the reasons given. |
| Suggested loudness | For that source on its own, no loudness fits better, and no softer one fits as well. | |
| Unmarked source | There's a guess just when a complaint is unexplained. It goes by the complaints and quiet rooms that are out of the candidate's earshot. No other spot or loudness fits those better, for a source that runs every night on one level. An elevator, a pipe riser or a source with nights off isn't tried, and may fit far better. | That the softest of several equally good spots is taken. |
| Light sleepers: which rooms | A room is offered just when it's under 25 dB with all of tonight's sources running, has never had a complaint, isn't painted as occupied tonight, and isn't beside an unexplained complaint. Beside means next door, across the corridor, above or below. Every complaint counts as unexplained if the best explanation fits under 50%, or no room is confirmed quiet. | That the advice is given the best explanation, at its fitted loudnesses. The panel's note when it's in doubt. |
| Light sleepers: levels and order | A source in the best explanation counts at the louder of its setting and its fitted loudness, so no room reads quieter than the settings make it. Any other counts at its setting, even one that fits just as well when it's louder. Each room is listed once. Most quiet nights come first, and then the lower level. | The last tie, by distance. |
| Changes | Painting, clearing a night and ticking a source's night do that, and change nothing else. Treating all as unmeasured changes just that tick, of every source. Saving or removing a source leaves the marks and the other sources alone. A source is refused only if it's outside the building, or would be the 31st. | Undo and Redo, and keeping the case in the browser or in a file. |
| Resizing | It keeps just the marks of the rooms that remain, and changes nothing about a source but its spot. A source on the roof stays on the roof. Otherwise a source moves only if its floor or bay has gone, to the nearest one. That counts as a move, unless it's only following the roof, or is an elevator or a pipe riser that stays in its bay. A source that doesn't count as moved sounds as it did if the old size is put back. | That the dialog names the sources that count as moved. |
| Rest slept well | It makes quiet just that floor's unpainted rooms, on that night, and changes nothing else. So no complaint is lost, and a room that's painted empty stays empty. A vacant room that nobody painted does become quiet. Its count is the number of rooms that changed. | That the button gives its own floor and the night on show, and works on the newest saved case. That one Undo puts every room back. When it's disabled, its message, the focus and the layout. |
| A source's form | Save and Remove touch no mark, and no source but the one that the form opened on. They're refused if that source has gone or changed since, other than by a resize or in its nights off. Otherwise Save is refused only for a 31st source. It stores the kind, spot, loudness and "Not measured" that the form holds, and keeps the nights off. A source saved under its own name keeps it. Choosing a kind leaves the loudness that the form holds for a saved source or a guess, or that has been set, and otherwise gives the kind's usual one. | That a new name is the one typed, trimmed, or the kind's if it's blank. That a new source starts unmeasured. Nothing is proved of the fields themselves, such as that a form opens on its source's loudness, or that the slider and the suggestion count as setting one. |
| Names | A source keeps the name that it's saved under unless another has it, and otherwise gets the lowest free number. If a file's sources share a name, only the later ones are renamed. Otherwise a case is read back unchanged. | How names are compared and numbers written, which numbers a file's twins get, and the JSON text itself, including that an older case is read as measured. |
| A case | No mark or source lies outside the building, and no two sources share a name or an id, which is the number that the page knows a source by. A new source can always be given an unused id. | That a removed source's id isn't given out again. It can be after an Undo, in another case, or if a file has used up the ids, which is why a form and a pick compare more than the id. |

## What's checked as it runs

- A file or a saved case is refused if it breaks the limits above, has a mark or a source outside its building, or has two sources with one id.
- The functions that add up sound require at most 30 sources, which is all that a case can have.
- Arithmetic and indexes are guarded. The page as a whole isn't proved never to panic.

## How the rest is tested

- Sound is compared with a slow step-by-step spread, and with floating-point decibels. Fitting is compared with a tally of every combination.
- All that the page draws and does is only tested. Page tests read back the ranking, the lists and the drawing for two small cases that were worked out separately (`steps.tests`). The night on show is compared with a model, through random swaps, edits and undos. The tests also cover interrupted strokes, undo, two tabs at once, forms that outlast what they were opened on, full storage, files, unreadable cases, extreme ids and dates, a phone's screen, a hotel that's too wide and the largest hotel. No test limits a stroke's time, which was measured with `stet profile`.
- Which presses and keys paint is only tested (`presses.tests`, `painting.tests`, `loose_ends.tests`). Random drags are compared with a walk along each line in small steps (`drags.tests`).
- A page test's finger can't start a glide, so `test/glides.mjs` flicks and stops the built page in real time. Those are Chromium's emulated touches, and no real phone has been tried.

## The code

It's all in site/src. The rules have no vars or views: `building`, `sound`, `source`, `names`, `evidence`, `fitting`, `ranking`, `refuges`, `search`, `casebook` and `draft`. The lemmas for `fitting` and `search` are in `proofs/`. The main state is in `store`, `clock`, `calendar`, `inquiry`, `painting` and `drafting`, and `app` puts the views together. `presses` and `cursor` tell which presses and keys were meant for a room, and `tracing` and `lines` find the rooms that a drag crosses.

The page uses Stet's look, data tables, tabs, menus, dialogs, toasts, tooltips, shortcuts, file button, icons and undo. It leaves out three parts that might seem to fit:

- extra/zoomable pans on a drag, which here has to paint. A large hotel scrolls instead.
- extra/panes would have nothing to resize, since the two columns follow the window and stack on a phone.
- widgets/list_keys moves along one axis, and the rooms need two.
