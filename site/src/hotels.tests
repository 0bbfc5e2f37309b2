// The cases that the page tests open.
import ./building { Bay, Building, Floor, Spot, basement }
import ./casebook { Casebook }
import ./fixtures { february_2027, room }
import ./source { Loudness, Source }

// A case that's small enough to work out by hand. The pump gives 35 dB to 101 and 102, and 31 dB to
// 103 and 104, and was off on the 27th. The bar gives 32 dB to 111, and the fan disturbs nobody.
pub fn inn() -> Casebook {
  var book = Casebook("The Inn", Building { floors: 2, bays: 6 })
  book.put_source(Source {
    id: 1,
    name: "Pump",
    kind: :pump,
    spot: Spot { level: 1, bay: 1, row: :corridor },
    loudness: 40,
  })

  book.put_source(Source {
    id: 2,
    name: "Bar",
    kind: :bar,
    spot: Spot { level: 0, bay: 6, row: :front },
    loudness: 40,
  })

  book.put_source(Source {
    id: 3,
    name: "Fan",
    kind: :fan,
    spot: Spot { level: 3, bay: 4, row: :front },
    loudness: 34,
  })

  book.set_active(1, february_2027(27), false)
  book.paint(february_2027(27), [room(101)], :disturbed)
  book.paint(february_2027(27), [room(206)], :quiet)
  book.paint(february_2027(27), [room(108)], :empty)
  book.paint(february_2027(28), [101, 102, 111, 212].map(room), :disturbed)
  book.paint(february_2027(28), [103, 107, 206].map(room), :quiet)
  book.paint(february_2027(28), [room(108)], :empty)
  book
}

pub fn inn_resized(floors: Floor, bays: Bay) -> Casebook {
  var book = inn()
  book.resize(Building { floors, bays })
  book
}

// Neither source is measured. The pump has to be 59 dB to reach all four complaints.
pub fn annex(pump_setting: Loudness = 48) -> Casebook {
  var book = Casebook("The Annex", Building { floors: 3, bays: 6 })
  book.put_source(Source {
    id: 1,
    name: "Pump",
    kind: :pump,
    spot: Spot { level: basement, bay: 1, row: :corridor },
    loudness: pump_setting,
    is_measured: false,
  })

  book.put_source(Source {
    id: 2,
    name: "Ice machine",
    kind: :ice_machine,
    spot: Spot { level: 1, bay: 3, row: :corridor },
    loudness: 40,
    is_measured: false,
  })

  book.paint(february_2027(28), [101, 103, 105, 201].map(room), :disturbed)
  book.paint(february_2027(28), [109, 205, 301].map(room), :quiet)
  book
}

pub fn blank(floors: Floor, bays: Bay) -> Casebook {
  Casebook("My hotel", Building { floors, bays })
}
