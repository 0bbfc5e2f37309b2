// The casebook, as it's saved in the browser.
import storage
import ./clock
import ./example { example_case }

var opening_night = clock.tonight

live slot = storage.slot("casebook", example_case(@opening_night))

pub live book = @slot.value
