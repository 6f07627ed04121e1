// What a terminal sends for each key that the tests press.
pub const enter = "\r"
pub const tab = "\t"
pub const escape = "\x1b"
pub const backspace = "\x7f"
pub const delete = "\x1b[3~"

pub const up = "\x1b[A"
pub const down = "\x1b[B"
pub const right = "\x1b[C"
pub const left = "\x1b[D"
pub const page_up = "\x1b[5~"
pub const page_down = "\x1b[6~"
pub const ctrl_home = "\x1b[1;5H"
pub const ctrl_end = "\x1b[1;5F"
pub const alt_b = "\x1bb"  // back a word

pub const ctrl_a = "\x01"  // to the start of the text
pub const ctrl_c = "\x03"
pub const ctrl_d = "\x04"
pub const ctrl_e = "\x05"  // to the end of the text
pub const ctrl_g = "\x07"
pub const ctrl_h = "\x08"
pub const ctrl_k = "\x0b"  // erase to the end of the text
pub const ctrl_l = "\x0c"
pub const ctrl_n = "\x0e"
pub const ctrl_o = "\x0f"
pub const ctrl_p = "\x10"
pub const ctrl_q = "\x11"
pub const ctrl_r = "\x12"
pub const ctrl_s = "\x13"
pub const ctrl_t = "\x14"
pub const ctrl_u = "\x15"  // erase back to the start of the text
pub const ctrl_w = "\x17"  // erase back a word
pub const ctrl_x = "\x18"
pub const ctrl_y = "\x19"
pub const ctrl_z = "\x1a"
pub const ctrl_underscore = "\x1f"

// These open the box for the whole file, and apply one of its offers.
pub const recut_keys = "{ctrl_g}{enter}"
pub const retime_keys = "{ctrl_g}{down}{enter}"

pub fn pasted(text: Str) -> Text { "\x1b[200~{text}\x1b[201~" }
