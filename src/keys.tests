// What a terminal sends for each key that has no letter.
pub const escape = "\x1b"
pub const backspace = "\x7f"
pub const up = "\x1b[A"
pub const down = "\x1b[B"
pub const left = "\x1b[D"
pub const home = "\x1b[H"
pub const end = "\x1b[F"
pub const interrupt = "\x03"   // Ctrl-C
pub const quit = "\x11"        // Ctrl-Q
pub const review = "\x12"      // Ctrl-R
pub const save = "\x13"        // Ctrl-S
pub const clear_line = "\x15"  // Ctrl-U
