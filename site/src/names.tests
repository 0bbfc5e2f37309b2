import ./fixtures { pump_in }

fn named(names: [Text]) -> List<Source> {
  List.filled_by(names.size, at => Source { ..pump_in(101, 40), id: at, name: names[at] })
}

fn name_for(wanted: Str, id: Int, names: [Text]) -> Text { free_name(wanted, id, named(names)) }

fn after_opening(names: [Text]) -> Text { number_twins(named(names)).map(it => it.name).join("|") }

test name_for {
  "Fan", 9, ["Fan", "Fan 3"]          => "Fan 2"
  "Fan", 9, ["Fan 3", "Fan", "Fan 2"] => "Fan 4"
  "Fan", 9, ["Fan 2"]                 => "Fan"
  "Fan", 0, ["Fan", "Fan 2"]          => "Fan"
  "Fan", 1, ["Fan", "Fan 2"]          => "Fan 2"
  "Fan 2", 9, ["Fan", "Fan 2"]        => "Fan 2 2"
  "fan", 9, ["Fan"]                   => "fan"
  "Fan", 9, [" Fan\u{a0}", "Fan 2 "]  => "Fan 3"
}

test after_opening {
  []                                => ""
  ["Fan", "Fan", "Fan 2"]           => "Fan|Fan 3|Fan 2"
  ["Fan", "Bar", "Fan", "Fan"]      => "Fan|Bar|Fan 2|Fan 3"
  ["Fan 2", "Fan 2", "Fan", "Fan"]  => "Fan 2|Fan 2 2|Fan|Fan 3"
  [" Fan ", "Fan", "Fan\t", " Bar"] => " Fan |Fan 2|Fan 3| Bar"
}

test "a full case of twins is numbered up to 30" {
  expect number_twins(named(List.filled(30, "Fan")))[29].name == "Fan 30"
}
