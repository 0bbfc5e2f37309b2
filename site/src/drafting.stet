// The source that's being added or changed. Nothing is saved until the person says so.
import ./building { Spot, ground }
import ./casebook { Casebook }
import ./inquiry
import ./search { Guess }
import ./source { Kind, Loudness, Source }
import ./store

// A new source has no id yet.
pub data Draft {
  id: Int?,
  name: Text,
  kind: Kind,
  spot: Spot,
  loudness: Loudness,
  is_guess: Bool = false,
}

pub var draft: Draft? = none
pub live is_open = @draft is not none
pub live preview = @draft.map(it => it.source_in(store.book))

// The sources whose sound is drawn. While there's a draft, that's the draft alone.
pub live sounding: List<Source> = if @preview is some(source) { [source] } else { inquiry.suspects }

// The nights come from the casebook, since they can be ticked while the draft is open.
fn Draft.source_in(self, book: Casebook) -> Source {
  id = @id else book.unused_id()
  Source {
    id,
    name: if @name.is_blank() { @kind.label } else { @name.trim() },
    kind: @kind,
    spot: @spot,
    loudness: @loudness,
    nights_off: book.source(id)?.nights_off else Set(),
  }
}

pub fn start_new() {
  spot = Spot { level: ground, bay: store.book.building.bays.ceil_div(2), row: :front }
  @draft = Draft { id: none, name: "", kind: :pump, spot, loudness: Kind.pump.usual_loudness }
}

pub fn start_at(guess: Guess) {
  @draft = Draft {
    id: none,
    name: "Unknown source",
    kind: :other,
    spot: guess.spot,
    loudness: guess.loudness,
    is_guess: true,
  }
}

pub fn start_from(source: Source) {
  @draft = Draft {
    id: source.id,
    name: source.name,
    kind: source.kind,
    spot: source.spot,
    loudness: source.loudness,
  }
}

pub fn change(make_change: fn(edit Draft)) {
  if edit @draft is some(draft) { make_change(edit draft) }
}

// The loudness follows the kind, until the person has set their own.
pub fn Draft.set_kind(edit self, kind: Kind) {
  if @loudness == @kind.usual_loudness { @loudness = kind.usual_loudness }
  @kind = kind
}

pub fn close() { @draft = none }

pub fn save() {
  finished = @draft else return
  store.change(book => book.put_source(finished.source_in(book)))
  close()
}

pub fn remove() {
  id = @draft?.id else return
  store.change(book => book.remove_source(id))
  inquiry.follow_leader()
  close()
}
