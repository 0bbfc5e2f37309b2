import test_tabs { BrowserTab, role }
import ./steps { open_inn, tile }

with test_tabs

fn warns_of_unsaved_work(tab: BrowserTab) -> Bool {
  tab.texts(role(:alert)).any(text => text.contains("couldn't be saved"))
}

fn dismiss_notice(tab: BrowserTab) {
  if tab.is_visible("Dismiss") { tab.click("Dismiss") }
}

test "the page goes on warning while a full browser isn't saving the paint" {
  tab = open_inn()
  tab.set_storage_full(true)
  tab.click(tile(202))
  expect warns_of_unsaved_work(tab)
  dismiss_notice(tab)
  tab.click(tile(204))
  expect warns_of_unsaved_work(tab)
}
