import ./building { Row }

const corner = Spot { level: 1, bay: 1, row: :front }

test "sound goes through a few walls, and takes the corridor when it's farther" {
  expect route(corner, Spot { ..corner, bay: 4 }) == Route { walls: 3 }
  expect route(corner, Spot { ..corner, bay: 5 }) == Route { doors: 2, corridor: 4 }
  expect route(corner, Spot { level: 3, bay: 2, row: :back }).loss() == 8 + 8 + 5 + 4 + 5
}

fn spots() -> List<Spot> {
  var all = List<Spot>()
  for level in -1..=1 {
    for bay in 1..=7 {
      for row in Row.all { all.push(Spot { level, bay, row }) }
    }
  }

  all
}

fn step_between(a: Spot, b: Spot) -> Int? {
  match ((a.level - b.level).abs(), (a.bay - b.bay).abs(), (Int(a.row) - Int(b.row)).abs()) {
    (1, 0, 0) => 8
    (0, 1, 0) => if a.row == :corridor { 4 } else { 7 }
    (0, 0, 1) => 5
    else => none
  }
}

// Spreads a sound one step at a time, for as long as it reaches anywhere with less loss.
fn spread_slowly(from: Spot, all: [Spot]) -> Map<Spot, Int> {
  var losses = Map<Spot, Int>(), waiting = Deque<Spot>()
  losses[from] = 0
  waiting.push_back(from)
  while waiting.pop_front() is some(here) {
    for next in all {
      loss = losses[here] + (step_between(here, next) else continue)
      if losses.get(next) is some(known) and known <= loss { continue }
      losses[next] = loss
      waiting.push_back(next)
    }
  }

  losses
}

test "a route loses just what spreading step by step does" {
  all = spots()
  for from in all {
    losses = spread_slowly(from, all)
    for to in all { expect route(from, to).loss() == losses[to] }
  }
}

test "a level reads back from its power, and rounds down" {
  for level in 1..=max_decibels {
    expect decibels(power(level)) == level
    expect decibels(power(level) - 1) == level - 1
    expect (F64(power(level)) / 100.0).log10().is_near(F64(level) / 10.0, 0.002)
  }
}

expect decibels(power(27) + power(27)) == 30
expect power(-1) == 0 and decibels(0) == 0
