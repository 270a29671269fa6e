// What a terminal sends for each key. The tests in src/ and the scripts all type these, and the
// game uses none of them.

pub const enter = "\r"
pub const escape = "\x1b"
pub const tab = "\t"
pub const backspace = "\x7f"
pub const delete = "\x1b[3~"
pub const up = "\x1b[A"
pub const down = "\x1b[B"
pub const right = "\x1b[C"
pub const left = "\x1b[D"
pub const home = "\x1b[H"
pub const end = "\x1b[F"

pub const ctrl_a = "\x01"
pub const ctrl_c = "\x03"
pub const ctrl_e = "\x05"
pub const ctrl_h = "\x08"
pub const ctrl_l = "\x0c"
pub const ctrl_r = "\x12"
pub const ctrl_u = "\x15"
pub const ctrl_z = "\x1a"

// Esc and then q, which quits from the packing screen.
pub const quit = "\x1bq"

// A terminal puts these marks around a paste.
pub const paste_start = "\x1b[200~"
const paste_end = "\x1b[201~"

pub fn pasted(text: Str) -> Text { "{paste_start}{text}{paste_end}" }

// Terminals differ in what they send for a key. These are from terminfo, with the commonest first.
pub table Key | spellings: [Str] {
  backspace   | [backspace, ctrl_h]
  delete      | [delete]
  clear       | [ctrl_u]
  recall      | [ctrl_r]
  undo        | [ctrl_z]
  left        | [left, "\x1bOD"]
  right       | [right, "\x1bOC"]
  up          | [up, "\x1bOA"]
  down        | [down, "\x1bOB"]
  home        | [home, "\x1bOH", "\x1b[1~", "\x1b[7~"]
  end         | [end, "\x1bOF", "\x1b[4~", "\x1b[8~"]
  enter       | [enter, "\x1bOM"]
  escape      | [escape]
  question    | ["?"]
}
