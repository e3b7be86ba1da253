// The most that one file of gifts may have.
pub const max_gifts = 10_000
pub const max_megabytes = 5
pub const max_bytes = max_megabytes * 1_000_000
