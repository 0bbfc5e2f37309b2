// What the page tests share. Their clock starts on the morning of Monday, March 1, 2027.
import test_tabs { BrowserTab, css }
import ./evidence { Mark }

pub fn tile(number: Int) -> Text { css("#room-{number}") }

pub fn rooms_marked(tab: BrowserTab, mark: Mark) -> Text {
  tab.texts(css(".room[data-mark={mark.name}] .tag")).sorted().join(" ")
}
