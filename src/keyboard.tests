// What a terminal sends for the keys that the tests press. Enter is "\r", and Tab is "\t".
pub const up = "\x1b[A"
pub const down = "\x1b[B"
pub const left = "\x1b[D"
pub const shift_down = "\x1b[1;2B"
pub const page_up = "\x1b[5~"
pub const page_down = "\x1b[6~"
pub const shift_tab = "\x1b[Z"
pub const escape = "\x1b"
pub const backspace = "\x7f"

pub const f1 = "\x1bOP"
pub const f2 = "\x1bOQ"
pub const f3 = "\x1bOR"
pub const f4 = "\x1bOS"
pub const f5 = "\x1b[15~"

pub const ctrl_c = "\x03"
pub const ctrl_g = "\x07"
pub const ctrl_n = "\x0e"
pub const ctrl_o = "\x0f"
pub const ctrl_p = "\x10"
pub const ctrl_q = "\x11"
pub const ctrl_t = "\x14"
pub const ctrl_u = "\x15"
pub const ctrl_x = "\x18"
pub const ctrl_y = "\x19"
pub const ctrl_z = "\x1a"

pub fn paste(text: Str) -> Text { "\x1b[200~{text}\x1b[201~" }
