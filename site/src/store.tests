import json
import test_tabs { BrowserTab, role }
import ./casebook { Casebook }
import ./steps { open_inn, tile }

with test_tabs

fn warns_of_unsaved_work(tab: BrowserTab) -> Bool {
  tab.texts(role(:alert)).any(text => text.contains("couldn't be saved"))
}

fn dismiss_notice(tab: BrowserTab) {
  if tab.is_visible("Dismiss") { tab.click("Dismiss") }
}

test "the page goes on warning while a full browser isn't saving the paint" {
  tab = open_inn()
  tab.set_storage_full(true)
  tab.click(tile(202))
  expect warns_of_unsaved_work(tab)
  dismiss_notice(tab)
  tab.click(tile(204))
  expect warns_of_unsaved_work(tab)
}

type Step = paint | clear | tick | undo | redo | dismiss | fill_storage | free_storage

fn take_step(tab: BrowserTab, step: Step) {
  match step {
    :paint => tab.click(tile(202))
    :clear => if not tab.is_disabled("Clear night") { tab.click("Clear night") }
    :tick => tab.click("Pump active on Sun, Feb 28")
    :undo => tab.press("ctrl+z")
    :redo => tab.press("ctrl+shift+z")
    :dismiss => dismiss_notice(tab)
    :fill_storage => tab.set_storage_full(true)
    :free_storage => tab.set_storage_full(false)
  }
}

test "the page warns whenever a reload would lose something" (steps: [Step; 8]) {
  set_time_limit(120s)
  tab = open_inn()
  tab.set_storage_full(true)
  for step in steps {
    take_step(tab, step)
    tab.click("Save a file")
    shown = json.decode<Casebook>(tab.downloads().last()?.body.utf8_lossy() else "")
    saved = json.decode<Casebook>(tab.stored(:local, "casebook") else "")
    expect shown == saved or warns_of_unsaved_work(tab)
  }
}
