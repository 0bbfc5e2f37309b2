import json
import random
import test_tabs { BrowserTab, css, wait }
import ./casebook { Casebook }
import ./fixtures { date, room }
import ./hotels { inn }
import ./readings { saved_case }
import ./steps { choose, open_case, open_file, open_inn, tile }

with test_tabs

// Another case for the same hotel, so that neither its name nor its size gives it away.
fn painted_only_on(night: Str) -> Casebook {
  var book = Casebook("The Inn", inn().building)
  book.paint(date(night), [room(101)], :disturbed)
  book
}

fn heading(tab: BrowserTab) -> Text { tab.texts(css(".stage h2"))[0] }

test "undoing and redoing the opening of last year's file goes to each case's last night" {
  tab = open_inn()
  open_file(tab, json.encode(painted_only_on("2026-02-10")))
  expect heading(tab) == "The Inn on the night of Tue, Feb 10, 2026"
  expect tab.is_visible("Back to tonight")
  tab.click("Undo")
  expect heading(tab) == "The Inn on the night of Sun, Feb 28"
  expect not tab.is_visible("Back to tonight")
  tab.click("Redo")
  expect heading(tab) == "The Inn on the night of Tue, Feb 10, 2026"
  tab.click("Back to tonight")
  expect heading(tab) == "The Inn on the night of Mon, Mar 1"
  expect not tab.is_visible("Back to tonight")
}

test "a night in a later year shows its year everywhere, and has a way back" {
  var book = inn()
  book.paint(date("2028-01-04"), [room(208)], :disturbed)
  tab = open_case(book)
  expect tab.texts(css(".unexplained .date")) == ["Tue, Jan 4, 2028", "Sun, Feb 28", "Sat, Feb 27"]
  expect tab.is_visible("Tue, Jan 4, 2028: 1 disturbed")
  expect tab.is_checked("Pump active on Tue, Jan 4, 2028")
  tab.click("Back to tonight")
  expect heading(tab) == "The Inn on the night of Mon, Mar 1"
}

test "the way back appears when tonight moves on and leaves the week on show behind" {
  tab = open_case(painted_only_on("2027-02-23"))
  expect not tab.is_visible("Back to tonight")
  wait(22h)
  tab.click("Back to tonight")
  expect heading(tab) == "The Inn on the night of Tue, Mar 2"
}

type Step = old_file | same_file | blank_file | paint | rename | earlier_week | undo | redo

fn take_step(tab: BrowserTab, step: Step) {
  match step {
    :old_file => open_file(tab, json.encode(painted_only_on("2026-02-10")))
    :same_file => open_file(tab, json.encode(saved_case(tab)))
    :blank_file => open_file(tab, json.encode(Casebook("The Inn", inn().building)))
    :paint => tab.click(tile(202))
    :rename => {
      choose(tab, "Name and size…")
      tab.type("Hotel's name", "{saved_case(tab).hotel}!")
      tab.click("Save")
    }
    :earlier_week => tab.click("Earlier week")
    :undo => tab.press("ctrl+z")
    :redo => tab.press("ctrl+shift+z")
  }
}

// The two lists say, for each step that can be undone or redone, whether it swapped the case.
test "the night changes just when the whole case does, and its year is never in doubt" {
  set_time_limit(240s)
  tonight = date("2027-03-01")
  tab = open_inn()
  var shown = date("2027-02-28"), done = List<Bool>(), undone = List<Bool>()
  var rng = random.new(1)
  steps = Step.all[..] + [Step.undo, :undo, :redo]
  for _ in 0..70 {
    step = steps[rng.below(steps.size)]
    before = saved_case(tab)
    take_step(tab, step)
    var is_swap = step is :old_file | :same_file | :blank_file
    match step {
      :earlier_week => shown = shown.plus_days(-7) else panic("not a date")
      :undo => if done.pop() is some(was_swap) {
        is_swap = was_swap
        undone.push(was_swap)
      }
      :redo => if undone.pop() is some(was_swap) {
        is_swap = was_swap
        done.push(was_swap)
      }
      else => if saved_case(tab) != before {
        done.push(is_swap)
        undone.clear()
      }
    }

    if is_swap { shown = saved_case(tab).last_painted_night() else tonight }
    month = "JanFebMarAprMayJunJulAugSepOctNovDec"[3 * (shown.month - 1)..3 * shown.month]
    year: Text = if shown.year == 2027 { "" } else { ", {shown.year}" }
    expect heading(tab).cut_text(", ").1 == "{month} {shown.day}{year}"
    expect tab.is_visible("Back to tonight") == (shown < date("2027-02-23"))
  }
}

test "opening the case that's already open doesn't turn the step before it into a swap" {
  tab = open_inn()
  tab.click("Sat, Feb 27: 1 disturbed")
  tab.click(tile(202))
  open_file(tab, json.encode(saved_case(tab)))
  tab.click("Fri, Feb 26: not painted")
  tab.click("Undo")
  expect saved_case(tab) == inn()
  expect heading(tab) == "The Inn on the night of Fri, Feb 26"
}
