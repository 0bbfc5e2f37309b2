// What a source's form holds, and what saving it does to a casebook. The casebook can change while
// the form is open, by an Undo or in another tab.
import unicode
import ./building { Building, Spot }
import ./casebook { Casebook, Refusal }
import ./names
import ./source { Kind, Loudness, Source, max_sources }

// `original` is the source as it was when the form opened, or none for a new one. Its spot and
// the draft's are in `building`, which may since have been resized. Only a source from "Add a
// source" has no `own_loudness`, until the person sets one.
pub data Draft {
  original: Source?,
  building: Building,
  name: Text,
  kind: Kind,
  spot: Spot,
  own_loudness: Loudness?,
  is_measured: Bool,
  is_guess: Bool = false,
} where own_loudness is not none or (original is none and not is_guess)

pub fn Draft.loudness(self) -> Loudness { @own_loudness else @kind.usual_loudness }

pub fn Draft.set_kind(edit self, kind: Kind) {
  claim if @original is not none or @is_guess { @loudness() == old @loudness() }
  claim @loudness() == ((old @own_loudness) else kind.usual_loudness)
  claim identical(self, Draft { ..old self, kind })

  @kind = kind
}

// A draft moves with the walls, as a saved source does.
pub fn Draft.moved_to(self, building: Building) -> Draft {
  Draft {
    ..self,
    original: @original.map(it => Source { ..it, spot: it.spot.moved(@building, building) }),
    building,
    spot: @spot.moved(@building, building),
  }
}

// Whether this is the source that the person saw when they opened the form, in a building
// that's now this size.
spec fn Draft.was_opened_on(self, source: Source, building: Building) -> Bool {
  @original is some(seen)
    and (source.id, source.name, source.kind) == (seen.id, seen.name, seen.kind)
    and (source.spot, source.loudness) == (seen.spot.moved(@building, building), seen.loudness)
    and source.is_measured == seen.is_measured
}

// The original with the nights that it has now, or none if anything else about it has changed. Its
// id isn't enough to go by, since another source can have that after an Undo, or in another case.
fn Draft.original_in(self, book: Casebook) -> Source? {
  seen = try @moved_to(book.building).original
  current = try book.source(seen.id)
  if current == (Source { ..seen, nights_off: current.nights_off }) { current } else { none }
}

// The nights come from the casebook, since they can be ticked while the draft is open.
pub fn Draft.source_in(self, book: Casebook) -> Source {
  current = @original_in(book)
  id = current?.id else book.unused_id()
  typed = unicode.trim(@name)
  Source {
    id,
    name: names.free_name(if typed.is_empty() { @kind.label } else { typed }, id, book.sources),
    kind: @kind,
    spot: @spot.moved(@building, book.building),
    loudness: @loudness(),
    nights_off: current?.nights_off else @original?.nights_off else Set(),
    is_measured: @is_measured,
  }
}

pub fn Draft.save_in(self, edit book: Casebook) {
  spec before = old book.sources
  spec building = old book.building
  spec has_place = if @original is none {
    before.size < max_sources
  } else {
    before.any(source => @was_opened_on(source, building))
  }

  claim succeeds == has_place
  claim if fails { identical(book, old book) }
  claim if succeeds { book.sources.size == before.size + Int(@original is none) }
  claim if succeeds {
    any it in book.sources {
      (it.kind, it.spot, it.loudness) == (@kind, @spot.moved(@building, building), @loudness())
        and it.is_measured == @is_measured
    }
  }

  // A source that's saved under its own name keeps it.
  claim if succeeds
      and @original is some(seen)
      and seen.name == unicode.trim(@name)
      and seen.name != "" {
    any it in book.sources { it.id == seen.id and it.name == seen.name }
  }

  // Nothing is overwritten that the person didn't see, and no source forgets a night off.
  claim every source in before { @was_opened_on(source, building) or book.sources.has(source) }
  claim every source in before {
    any it in book.sources { it.id == source.id and it.nights_off == source.nights_off }
  }

  claim identical(book.marks, old book.marks)

  if @original is not none and @original_in(book) is none { fail Refusal.changed_meanwhile }
  book.put_source(@source_in(book))
}

pub fn Draft.remove_from(self, edit book: Casebook) {
  spec building = old book.building
  claim succeeds == (old book.sources).any(source => @was_opened_on(source, building))
  claim every source in old book.sources {
    book.sources.has(source) != @was_opened_on(source, building)
  }

  claim identical(book.marks, old book.marks)

  id = @original_in(book)?.id else fail Refusal.changed_meanwhile
  book.remove_source(id)
}
