// What saving the decisions and saving a list have in common.

// How long a save waits for another program's. The screen is frozen meanwhile, so it can't wait for
// ever on a program that's been suspended.
pub const time_to_wait = 5s
