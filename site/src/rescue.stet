// A saved case that the page can't read: the warning about it, and the way to get its text out.
import browser
import json
import widgets/menus { MenuItem }
import ./casebook { Casebook }
import ./store { storage_key }

pub view UnreadableWarning() {
  if store.is_unreadable {
    <p class="alert warning">
      if store.has_case {
        "The case that was saved here can't be read, so this is the hotel that was already open. "
      } else {
        "The case that was saved here couldn't be read, so this is the example. "
      }
      "To get your case out for repair, choose “Save the unreadable case” in the Hotel menu."
    </p>
  }
}

// A menu draws its items afresh each time that it opens, so this looks in the storage then.
pub view UnreadableItem() {
  var is_kept = not unreadable_texts().is_empty()

  if @is_kept {
    <MenuItem on.click={download()}>"Save the unreadable case"</MenuItem>
  }
}

fn download() {
  for at, text in unreadable_texts() {
    Files.download(File([text], "hotel-noise-unreadable-{at + 1}.json"))
  }
}

// The text of each case that the browser keeps but the page couldn't read. Before the store saves
// over one, it copies that to "casebook.unread", the next to "casebook.unread.2", and so on.
fn unreadable_texts() -> List<Text> {
  keys = Storage.keys(:local).filter(key => key.starts_with("{storage_key}.unread"))
  var texts = Set.of(keys.filter_map(key => Storage.get(:local, key)))

  // `store.is_unreadable` won't do here, since it can be out of date after a save has failed.
  if Storage.get(:local, storage_key) is some(text) and json.try_decode<Casebook>(text) is none {
    texts.add(text)
  }

  texts.keys()
}
