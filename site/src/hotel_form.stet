// The dialog that starts a new hotel, or renames and resizes this one.
import locale
import widgets/dialog
import ./building { Bay, Building, Floor }
import ./casebook { Casebook }
import ./cases
import ./edits
import ./store

pub type Purpose = start | resize

pub view HotelForm(purpose: Purpose, on.close) {
  var name: Text = if purpose == :start { "" } else { store.book.hotel }
  var floors: Floor? = store.book.building.floors
  var bays: Bay? = store.book.building.bays

  live planned = plan(@floors, @bays)

  fn submit() {
    building = @planned else return
    hotel: Text = if @name.is_blank() { "My hotel" } else { @name.trim() }
    match purpose {
      :start => cases.switch_to(Casebook(hotel, building))
      :resize => edits.rename_and_resize(hotel, building)
    }

    on.close()
  }

  <dialog.AlertDialog aria-label="Hotel" on.close={on.close()}>
    <form on.submit={submit()}>
      <h2>
        if purpose == :start { "A new hotel" } else { "Name and size" }
      </h2>
      <label>
        "Hotel's name" <input autofocus maxlength="60" placeholder="My hotel" value={edit @name}/>
      </label>
      <div class="fields">
        <label>"Guest floors" <input required inputmode="numeric" value={edit @floors}/></label>
        <label>"Rooms on each side" <input required inputmode="numeric" value={edit @bays}/></label>
      </div>
      <Warning purpose={purpose} planned={@planned}/>
      <footer>
        <button type="button" on.click={on.close()}>"Cancel"</button>
        <button class="primary">
          if purpose == :start { "Start" } else { "Save" }
        </button>
      </footer>
    </form>
  </dialog.AlertDialog>
}

fn plan(floors: Floor?, bays: Bay?) -> Building? { Building { floors: try floors, bays: try bays } }

view Warning(purpose: Purpose, planned: Building?) {
  if purpose == :start {
    <p class="muted">"This replaces {store.book.hotel}. To keep that, save it to a file first."</p>
  } else if planned is some(building) {
    lost = store.book.marks.count((stay, _) => not building.has_room(stay.room))
    if lost > 0 {
      <p class="alert warning">
        "This erases {lost.with_noun("mark", "marks")} from rooms that would be gone."
      </p>
    }
    moved = store.book.sources.filter(source => source.is_displaced(store.book.building, building))
    if not moved.is_empty() {
      <p class="alert warning">
        "This moves {locale.list(moved.map(source => source.name))}. "
        "Growing the hotel again won't put {if moved.size == 1 { "it" } else { "them" }} back."
      </p>
    }
  }
}
