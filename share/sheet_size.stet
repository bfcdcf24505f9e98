// The largest sheet of answers that a librarian may load.
pub const most_bytes = 4_000_000

pub const too_large = "That file is over 4 MB. Delete the columns that aren't needed."
