// Who may do what. A higher role includes the lower ones.

pub const curator = 1

// The curator who is named in the server's settings.
pub const head_curator = 2
