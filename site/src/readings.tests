// What a page test reads back from the page, or from the browser's storage.
import json
import test_tabs { BrowserTab, css }
import ./casebook { Casebook }
import ./evidence { Mark }
import ./steps { show_all_offers }

pub fn rooms_marked(tab: BrowserTab, mark: Mark) -> Text {
  tab.texts(css(".room[data-mark={mark.name}] .tag")).sorted().join(" ")
}

pub fn loud_rooms(tab: BrowserTab) -> Text { tab.texts(css(".loud .tag")).sorted().join(" ") }

pub fn unmeasured_sources(tab: BrowserTab) -> List<Text> {
  tab.texts(css(".source:has(em) strong"))
}

pub fn verdict(tab: BrowserTab) -> List<Text> { tab.texts(css(".verdict :is(h2, p)")) }

// Each row of the ranking, as in "Pump | 33% | 2 | 3 | 1".
pub fn ranking_counts(tab: BrowserTab) -> List<Text> {
  tab.texts(css(".suspects td")).chunks(5).map(cells => cells.join(" | "))
}

// Each row of the ranking, as in "Pump at 59 dB 100%".
pub fn ranking_fits(tab: BrowserTab) -> List<Text> {
  tab.texts(css(".suspects :is(.row-link, .fitted, .fit)"))
    .join(" ")
    .split_text("% ")
    .map(row => row.strip_suffix("%") else row)
    .map(row => "{row}%")
}

// The light sleepers' rooms that are on show, as in "206, 2 quiet nights, 19 dB".
pub fn key_tags(tab: BrowserTab) -> List<Text> {
  tab.texts(css(".sleepers li > *")).chunks(3).map(parts => parts.join(", "))
}

pub fn saved_text(tab: BrowserTab) -> Text? { tab.stored(:local, "casebook") }

pub fn saved_case(tab: BrowserTab) -> Casebook { json.decode<Casebook>(saved_text(tab) else "") }

// The rooms that light sleepers aren't offered.
pub fn held_back(tab: BrowserTab) -> Text {
  show_all_offers(tab)
  offered = tab.texts(css(".sleepers strong"))
  tab.texts(css(".room .tag")).filter(number => not offered.has(number)).sorted().join(" ")
}
