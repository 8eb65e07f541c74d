// What a terminal sends for the keys that aren't plain text. Enter is "\r", and Tab is "\t".
//
// Only tests use these. It's not a .tests file, since the scripts in test/ couldn't import that.
pub const up = "\x1b[A"
pub const down = "\x1b[B"
pub const right = "\x1b[C"
pub const left = "\x1b[D"
pub const escape = "\x1b"
pub const backspace = "\x7f"
pub const control_c = "\x03"
pub const control_k = "\x0b"
pub const control_l = "\x0c"
pub const erase_line = "\x15"  // Ctrl-U
pub const undo = "\x1f"        // Ctrl-_

// These keys sail, skip the voyage and go ashore.
pub const season = "\r\r\r"
