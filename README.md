# Hotel Noise Finder

Guests on three floors report a hum, and nobody can find it. This page takes what the complaints team knows, spreads sound through the building from each suspect, and ranks single sources and pairs by how well they fit.

It's written in Stet, whose pages are experimental, and it has only been tried in Chromium. There's no server. A case is kept in the browser, and can be saved to a file.

    stet run --watch    # serves the page, with Node 22.15 or later
    stet test           # needs Chromium
    stet prove
    stet release        # writes the site to site/dist

## Using it

It opens on an example. **Start your own** gives you a blank hotel.

1. Pick a night, and click or drag over rooms to paint them **disturbed**, confirmed **quiet** or **empty**.
2. **Add a source** for each elevator, pump or bar, click where it stands, and untick the nights when it was off.
3. Read the ranking. Pick any row to see its sound in the building, and the complaints that it leaves unexplained. **Where else could it come from?** searches the hotel for a source that nobody has marked.
4. Give light sleepers the rooms on the key tags.

**How it works**, on the page, lists the keyboard shortcuts.

## Open questions

The brief doesn't settle these, so this is what the page does for now.

- **Is a source on or off when nobody has said?** It's on. That's the safe choice for tonight's advice, but a forgotten night off can give a source credit or blame that it hasn't earned.
- **Which rooms are free tonight?** The page has no bookings. It only takes a room to be occupied if it's painted quiet or disturbed tonight.
- **Does a complaint expire?** No. It keeps its room from light sleepers until it's erased.

## The model

Its figures are plausible round numbers, and weren't measured in a building. Take the ranking as advice on where to listen first.

- Each level has one corridor, with rooms on both sides. A hotel can have up to 30 guest floors of 40 rooms, and 30 sources.
- Sound takes its easiest route. It loses 8 dB at a floor, 7 at a wall, 5 at a door, and 4 along each room's width of corridor. An elevator or a pipe riser is as loud on every level.
- The power of several sources adds up. 30 dB disturbs a guest, and 25 dB wakes a light sleeper.
- Fit is `explained / (complaints + false alarms)`, rounded down, but at least 1% if anything is explained. A false alarm is a confirmed quiet room that the candidate would have disturbed. A single source wins a tie with a pair.
- Rooms for light sleepers are ordered by confirmed quiet nights, then by tonight's level, and then by distance from an unexplained complaint.

## What's proved

These hold for every input, whenever the function returns. The first three are the brief's rules.

- **An empty room is never evidence of quiet.** It's in none of the counts that make up a fit, and a room's quiet nights are just those painted quiet (`evidence.stet`, `refuges.stet`).
- **A source can't explain a complaint on a night when it was off.** Nor does it help its partner in a pair to explain one (`source.stet`, `evidence.stet`).
- **For every candidate, explained and unexplained complaints add up to the total painted** (`ranking.stet`).
- Every source and every pair is ranked, best fit first. A fit is 100% just when there are complaints, all are explained, and there's no false alarm.
- A room that's offered to a light sleeper is under the waking level with all of tonight's sources running, has never had a complaint, and isn't painted as occupied tonight. It also isn't beside any of the unexplained complaints that it's checked against. Finding those is only tested.
- No mark or source lies outside the building, and resizing keeps the marks of the rooms that remain (`casebook.stet`).

## What's only tested

- The sound levels, against a slow step-by-step spread and floating-point decibels. It's proved only that no detour would carry more sound.
- The formula for fit, the order of ties, the shortlist, the suggested loudness and the search for an unmarked source.
- All that the page draws and does. Page tests read back the ranking, the lists and the drawing for a small case that was worked out separately (`steps.tests`). They also cover interrupted strokes, undo, two tabs at once, files, a phone's screen and the largest hotel.

## The code

It's all in site/src. The rules have no vars or views: `building`, `sound`, `source`, `evidence`, `ranking`, `refuges`, `search` and `casebook`. The main state is in `store`, `clock`, `calendar`, `inquiry`, `painting` and `drafting`, and `app` puts the views together.

The page uses Stet's look, data tables, tabs, menus, dialogs, toasts, tooltips, shortcuts, file button, icons and undo. It leaves out three parts that might seem to fit:

- extra/zoomable pans on a drag, which here has to paint. A large hotel scrolls instead.
- extra/panes would have nothing to resize, since the two columns follow the window and stack on a phone.
- widgets/list_keys moves along one axis, and the rooms need two.
