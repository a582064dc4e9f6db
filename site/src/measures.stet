// The sizes and places of the things on the map. map.stet draws by these, and layout.stet keeps
// bags and markers apart by them. A station's things are measured from its spot, and y runs down.

// A sack's origin is `sack_offset` below its middle. Its outline in sack.stet has to fit these.
pub const sack_width = 21.0
pub const sack_height = 25.0
pub const sack_offset = 1.5

// A bag is drawn smaller on a shelf, or in a tall load.
pub const small_scale = 15.0 / sack_width

pub const marker_width = 38.0
pub const marker_height = 22.0

// The nameboard is below the tracks, and `nameboard_y` is its middle.
pub const nameboard_width = 80.0
pub const nameboard_height = 20.0
pub const nameboard_y = 21.0

// Only the name has to be kept clear, so a marker or a cart may lap over the board's round ends.
pub const name_width = nameboard_width - 8.0

// A "net" marker is just left of the name, so it's clear of any train that's passing.
pub const net_marker_x = -(name_width + marker_width) / 2.0 - 1.0

// A hook is an arm on a post, on the side that it faces. Its bags hang in a row, from the post out.
pub const hook_post_x = 30.0
pub const hook_arm_y = -58.0
pub const hung_y = hook_arm_y + 15.0

// How far out a bag hangs, behind this many others.
pub fn hung_x(ahead: Int) -> F64 { hook_post_x + 15.0 + F64(ahead) * sack_width }

// A "hang" marker is where the bag would go. It's wider, so it's shifted out to clear the one
// ahead.
pub fn hang_marker_x(ahead: Int) -> F64 {
  hung_x(ahead) + ((marker_width - sack_width) / 2.0).ceil()
}

pub const hang_marker_y = hung_y + 1.0

// The nets are side by side over the roof. Each hangs from its rim, with its bag's letter above.
pub const net_width = 19.0
pub const net_rim_y = -46.0
pub const net_depth = 16.0
pub const net_letter_height = 12.0
