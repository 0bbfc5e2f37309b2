// The ids that `tower` gives to the parts of its drawing, for the code that focuses or measures
// them.
import ./building { Floor, Level, Room }

// What scrolls, and hides whatever doesn't fit.
pub const frame: HtmlName = "tower-frame"

pub fn slab(level: Level) -> HtmlName { "slab-{level}" }

pub fn floor_name(floor: Floor) -> HtmlName { "floor-{floor}" }

pub fn tile(room: Room) -> HtmlName { "room-{room.number()}" }
