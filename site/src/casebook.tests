import ./building { Spot }
import ./fixtures { march_2026, painted, pump_in, room }

fn small_case() -> Casebook {
  var book = Casebook("Inn", Building { floors: 3, bays: 4 })
  book.paint(march_2026(1), [room(101), room(307)], :disturbed)
  book.paint(march_2026(2), [room(101)], :quiet)
  book.put_source(pump_in(307, 40, off: [2]))
  book
}

test "a room has one mark a night, which can be painted over or erased" {
  var book = small_case()
  book.paint(march_2026(1), [room(101), room(101), room(901)], :empty)
  book.paint(march_2026(1), [room(307)], none)
  expect book.marks == painted([(1, 101, :empty), (2, 101, :quiet)])
  expect book.last_painted_night() == march_2026(2)
  book.clear_night(march_2026(2))
  expect book.marks == painted([(1, 101, :empty)])
}

test "the rest of a floor is marked quiet, but not its complaints or its empty rooms" {
  var book = small_case()
  book.paint(march_2026(1), [room(102)], :empty)
  book.paint(march_2026(1), [room(103)], :quiet)
  book.paint(march_2026(2), [room(104)], :disturbed)
  var by_hand = copy book
  by_hand.paint(march_2026(1), [104, 105, 106, 107, 108].map(room), :quiet)
  expect book.mark_rest_quiet(march_2026(1), 1) == 5
  expect book == by_hand

  // Nothing is left on that floor, and there is no fourth.
  expect book.mark_rest_quiet(march_2026(1), each(1, 4)) == 0
  expect book == by_hand
}

test "a source is switched for one night at a time" {
  var book = small_case()
  book.set_active(307, march_2026(1), false)
  book.set_active(307, march_2026(2), true)
  expect book.sources == [pump_in(307, 40, off: [1])]
  book.remove_source(307)
  expect book.sources.is_empty()
}

test "a smaller building drops marks, and keeps its sources" {
  var book = small_case()
  book.put_source(Source { ..pump_in(101, 50), spot: Spot { level: 4, bay: 1, row: :back } })
  book.resize(Building { floors: 2, bays: 3 })
  expect book.marks == painted([(1, 101, :disturbed), (2, 101, :quiet)])
  expect book.sources.map(source => source.spot)
    == [room(205).spot(), Spot { level: 3, bay: 1, row: :back }]
}

test "a casebook reads back, unless it has a mark outside its building" {
  text = json.encode(small_case())
  expect json.try_decode<Casebook>(text) == small_case()
  expect json.try_decode<Casebook>(text.replace(`"floor":3`, `"floor":4`)) is none
}

test "a case that the first release saved is read as measured, and written with just that added" {
  text = `{"hotel":"Inn","is_example":false,"building":{"floors":3,"bays":4},"sources":[{"id":307,"name":"Pump 307","kind":"pump","spot":{"level":3,"bay":4,"row":"front"},"loudness":40,"nights_off":["2026-03-02"]}],"marks":[[{"night":"2026-03-01","room":{"floor":1,"bay":1,"is_front":true}},"disturbed"],[{"night":"2026-03-01","room":{"floor":3,"bay":4,"is_front":true}},"disturbed"],[{"night":"2026-03-02","room":{"floor":1,"bay":1,"is_front":true}},"quiet"]],"highest_id":307}`
  expect json.try_decode<Casebook>(text) == small_case()
  expect json.encode(small_case())
    == text.replace(`["2026-03-02"]`, `["2026-03-02"],"is_measured":true`)
  expect json.try_decode<Casebook>(`{"hotel":"Inn","building":{"floors":3,"bays":4}}`)
    == Casebook("Inn", small_case().building)
}

test "a case file is refused if it has a 31st source" {
  count = each(30, 31)
  sources = List.filled_by(count, id => Source { ..pump_in(101, 40), id })
  text = json.encode(SavedCase { ..small_case().stand_in(), sources })
  expect (json.try_decode<Casebook>(text) is none) == (count == 31)
}

test "a case file is refused if two sources share an id, or one is outside or too loud" {
  var book = small_case()
  book.put_source(pump_in(101, 50))
  (good, bad) =
    each((`"id":101`, `"id":307`), (`"level":3`, `"level":5`), (`"loudness":50`, `"loudness":91`))
  expect json.try_decode<Casebook>(json.encode(book)) == book
  expect json.try_decode<Casebook>(json.encode(book).replace(good, bad)) is none
}

test "a source is refused outside the building, or past the limit" {
  var book = small_case()
  expect book.put_source(pump_in(109, 40)) fails Refusal.outside_building
  for _ in 1..30 {
    book.put_source(Source { ..pump_in(101, 40), id: book.unused_id() })
  }

  expect book.put_source(pump_in(101, 40)) fails Refusal.too_many_sources
  book.put_source(pump_in(307, 60))
  expect book.sources.size == 30 and book.sources[0].loudness == 60
}

// The small case, as a file that somebody has edited to have these ids.
fn edited_case(highest_id: Int, pump_id: Int) -> Casebook {
  text = json.encode(small_case())
    .replace(`"highest_id":307`, "\"highest_id\":{highest_id}")
    .replace(`"id":307`, "\"id\":{pump_id}")
  json.try_decode<Casebook>(text) else panic("the edited file was refused")
}

test "a case file with extreme ids can still be filled with sources" {
  (least, most) = (Int.min_value(), Int.max_value())
  highest_id = each(most, most - 1, most - 20, most - 40, least, -1)
  var book = edited_case(highest_id, each(1, most, least))
  expect book.highest_id == highest_id
  for _ in 1..max_sources {
    book.put_source(Source { ..pump_in(101, 40), id: book.unused_id() })
  }

  expect book.sources.size == max_sources
  expect json.try_decode<Casebook>(json.encode(book)) == book
}

test "the next id passes over a removed source's, even if the file's highest_id was too low" {
  var book = edited_case(each(0, 1), 1)
  book.remove_source(1)
  expect book.unused_id() == 2
}
