import ./building { Building }
import ./fixtures { march_2026, pump_in, room, stay }

fn one_floor() -> Casebook { Casebook("Inn", Building { floors: 1, bays: 3 }) }

fn offered(book: Casebook, unexplained: [Stay] = []) -> List<Int> {
  find(book, book.sources, march_2026(9), unexplained).map(it => it.room.number())
}

test "a room is offered under 25 dB, and only tonight's sources count" {
  var book = one_floor()
  book.put_source(pump_in(101, 39))
  expect offered(book) == [106]
  book.put_source(pump_in(101, 38))
  expect offered(book) == [106, 104, 105]
  book.set_active(101, march_2026(9), false)
  expect offered(book) == [101, 102, 103, 104, 105, 106]
}

test "quiet nights lift a room, and empty ones don't" {
  var book = one_floor()
  for day in 1..=5 { book.paint(march_2026(day), [room(105)], :empty) }
  book.paint(march_2026(1), [room(104)], :quiet)
  expect offered(book) == [104, 101, 102, 103, 105, 106]
}

test "a room isn't offered after a complaint, or while a guest is in it" {
  var book = one_floor()
  book.paint(march_2026(1), [room(101)], :disturbed)
  book.paint(march_2026(2), [room(101)], :quiet)
  book.paint(march_2026(9), [room(105)], :quiet)
  book.paint(march_2026(9), [room(106)], :empty)
  expect offered(book) == [102, 103, 104, 106]
  expect offered(book, unexplained: [stay(1, 101)]) == [106, 104]
}
