// The smallest window that the game is played in. Every page and message has to fit it.

pub const min_columns = 80
pub const min_rows = 24

// What that window has room for in a message, after the blank that comes before it.
pub const message_width = min_columns - 1
