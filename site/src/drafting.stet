// The source that's being added or changed. Nothing is saved until the person says so.
import ./building { Spot, ground }
import ./draft { Draft }
import ./edits
import ./inquiry
import ./search { Guess }
import ./source { Source }
import ./store

// The draft as the person left it. The hotel may have been resized since.
var entered: Draft? = none

pub live draft = @entered.map(it => it.moved_to(store.book.building))
pub live is_open = @draft is not none
pub live preview = @draft.map(it => it.source_in(store.book))

// The sources whose sound is drawn. While there's a draft, that's the draft alone.
pub live sounding: List<Source> = if @preview is some(source) {
  [source]
} else {
  inquiry.sources_on_show
}

pub fn start_new() {
  building = store.book.building
  @entered = Draft {
    original: none,
    building,
    name: "",
    kind: :pump,
    spot: Spot { level: ground, bay: building.bays.ceil_div(2), row: :front },
    own_loudness: none,
    is_measured: false,
  }
}

pub fn start_at(guess: Guess) {
  @entered = Draft {
    original: none,
    building: store.book.building,
    name: "Unknown source",
    kind: :other,
    spot: guess.spot,
    own_loudness: guess.loudness,
    is_measured: false,
    is_guess: true,
  }
}

pub fn start_from(source: Source) {
  @entered = Draft {
    original: source,
    building: store.book.building,
    name: source.name,
    kind: source.kind,
    spot: source.spot,
    own_loudness: source.loudness,
    is_measured: source.is_measured,
  }
}

pub fn change(make_change: fn(edit Draft)) {
  var changed = @draft else return
  make_change(edit changed)
  @entered = changed
}

pub fn close() { @entered = none }

pub fn save() {
  finished = @draft else return
  picked = inquiry.picked?.ids()
  edits.save_source(finished)

  // The pick stands, even if one of its sources has been renamed.
  if picked is some(ids) { inquiry.pick(ids) }
  close()
}

pub fn remove() {
  unwanted = @draft else return
  edits.remove_source(unwanted)
  inquiry.follow_leader()
  close()
}
