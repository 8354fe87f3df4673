// The morning's clock, in milliseconds since daybreak.

// The chorus moves on in steps of this length, so it behaves the same at any frame rate.
pub const step_length = 20

pub const sunrise = 240_000
