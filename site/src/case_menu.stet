// The buttons that act on the whole case.
import icons { Icon }
import uploads
import widgets/menus { Menu, MenuItem }
import ./cases
import ./hotel_form { HotelForm, Purpose }
import ./rescue { UnreadableItem }
import ./store

pub view CaseMenu() {
  var form: Purpose? = none

  if store.book.is_example {
    <button class="primary" on.click={@form = :start}>"Start your own"</button>
  }
  <Menu class="ghost">
    view label() { <Icon name={icons.hotel}/>"Hotel" }
    <MenuItem on.click={@form = :resize}>"Name and size…"</MenuItem>
    <MenuItem on.click={@form = :start}>"New hotel…"</MenuItem>
    <MenuItem on.click={cases.open_example()}>"Open the example"</MenuItem>
    <UnreadableItem/>
  </Menu>
  <button class="ghost" aria-label="Save a file" on.click={cases.download()}>
    <Icon name={icons.download}/><span class="wide-only">"Save a file"</span>
  </button>
  <uploads.FileButton
    class="ghost"
    aria-label="Open a file"
    accept=".json"
    multiple={false}
    on.files={for file in value { cases.open_file(file) }}
  >
    <Icon name={icons.folder_open}/><span class="wide-only">"Open a file"</span>
  </uploads.FileButton>
  match @form {
    some(:start) => <HotelForm purpose={:start} on.close={@form = none}/>
    // This starts over if another tab changes what it shows, or saving it would take that back.
    some(:resize) => <HotelForm
      key={(store.book.hotel, store.book.building)}
      purpose={:resize}
      on.close={@form = none}
    />
    none => {}
  }
}
