// Numbers keep the names of sources apart, as in "Elevator" and "Elevator 2".
import unicode
import ./source { Source }

pub fn is_same(name: Str, other: Str) -> Bool { unicode.trim(name) == unicode.trim(other) }

// Whether any source but the one with this id has this name.
pub fn is_taken(name: Str, id: Int, sources: [Source]) -> Bool {
  sources.any(source => source.id != id and is_same(source.name, name))
}

fn numbered(name: Str, number: Int) -> Text { "{unicode.trim(name)} {number}" }

// The name that the source with this id gets, if it asks for `wanted`.
pub fn free_name(wanted: Str, id: Int, sources: [Source]) -> Text {
  claim not is_taken(result, id, sources)
  claim is_taken(wanted, id, sources) or result == wanted
  claim if is_taken(wanted, id, sources) {
    any number: Int {
      number >= 2
        and result == numbered(wanted, number)
        and every lower in 2..number { is_taken(numbered(wanted, lower), id, sources) }
    }
  }

  if not is_taken(wanted, id, sources) { return wanted }
  var number = 2
  while is_taken(numbered(wanted, number), id, sources) { number += 1 }
  numbered(wanted, number)
}

// The first of some twins keeps its name, and the later ones are numbered in order.
pub fn number_twins(given: [Source]) -> List<Source> {
  proved require given.all_distinct(source => source.id)
  claim result.size == given.size
  claim every at, source in given {
    identical(result[at], Source { ..source, name: result[at].name })
  }

  claim every at, source in given {
    given[..at].any(it => is_same(it.name, source.name)) or result[at].name == source.name
  }

  claim every later in 0..result.size {
    every earlier in 0..later { not is_same(result[earlier].name, result[later].name) }
  }

  var sources: List<Source> = given
  for at, source in given {
    // A new name is one that no source has, so it never makes a twin of one that's still to come.
    invariant every later in 0..sources.size {
      every earlier in 0..later {
        if is_same(sources[earlier].name, sources[later].name) {
          later >= at and is_same(given[earlier].name, given[later].name)
        }
      }
    }

    if given[..at].any(it => is_same(it.name, source.name)) {
      sources[at].name = free_name(source.name, source.id, sources)
    }
  }

  sources
}
