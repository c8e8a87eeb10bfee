// What a terminal sends for the keys that aren't characters.

pub const escape = "\x1b"
pub const up = "\x1b[A"
pub const down = "\x1b[B"
pub const right = "\x1b[C"
pub const left = "\x1b[D"
pub const home = "\x1b[H"
pub const end = "\x1b[F"
pub const page_up = "\x1b[5~"
pub const page_down = "\x1b[6~"
pub const shift_up = "\x1b[1;2A"
pub const shift_left = "\x1b[1;2D"
pub const shift_l = "\x1b[108;2u"  // from a terminal that reports Shift, and not a capital
pub const ctrl_c = "\x03"
