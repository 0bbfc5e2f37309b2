import random
import test_tabs { BrowserTab, css, role }
import ./fixtures { february_2027 }
import ./readings { rooms_marked, saved_case }
import ./steps { open_inn, tile }

with test_tabs

fn warns_of_unsaved_work(tab: BrowserTab) -> Bool {
  tab.texts(role(:alert)).any(text => text.contains("couldn't be saved"))
}

// The warning has no such button, but the storage library's own notice does.
fn dismiss_notice(tab: BrowserTab) {
  if tab.is_visible("Dismiss") { tab.click("Dismiss") }
}

test "the page goes on warning while a full browser isn't saving the paint" {
  tab = open_inn()
  tab.set_storage_full(true)
  tab.click(tile(202))
  expect warns_of_unsaved_work(tab)
  dismiss_notice(tab)
  tab.click(tile(204))
  expect warns_of_unsaved_work(tab)
  tab.set_storage_full(false)
  tab.click(tile(208))
  expect not warns_of_unsaved_work(tab)
  tab.reload()
  expect rooms_marked(tab, :disturbed) == "101 102 111 202 204 208 212"
}

type Step = paint | clear | tick | undo | redo | dismiss | fill_storage | free_storage

fn take_step(tab: BrowserTab, step: Step) {
  match step {
    :paint => tab.click(tile(202))
    :clear => if not tab.is_disabled("Clear night") { tab.click("Clear night") }
    :tick => tab.click("Pump active on Sun, Feb 28")
    :undo => tab.press("ctrl+z")
    :redo => tab.press("ctrl+shift+z")
    :dismiss => dismiss_notice(tab)
    :fill_storage => tab.set_storage_full(true)
    :free_storage => tab.set_storage_full(false)
  }
}

// The steps change only this night's marks and the pump's tick.
fn is_all_saved(tab: BrowserTab) -> Bool {
  saved = saved_case(tab)
  tab.count(css(".room[data-mark]"))
      == saved.marks.count((stay, _) => stay.night == february_2027(28))
    and tab.is_checked("Pump active on Sun, Feb 28")
      == saved.sources[0].is_active(february_2027(28))
}

// A tab is slow to open, so this takes one long random walk, and not many short ones.
test "the page warns whenever a reload would lose something" {
  set_time_limit(120s)
  tab = open_inn()
  tab.set_storage_full(true)
  var rng = random.new(1)
  for _ in 0..80 {
    take_step(tab, Step.all[rng.below(Step.all.size)])
    expect is_all_saved(tab) or warns_of_unsaved_work(tab)
  }
}
