// Text that people write freely.

// Postgres can't keep a NUL, and its refusal wouldn't say which field had one.
pub type Prose = Text where not it.has('\0'), "can't have a NUL character"
