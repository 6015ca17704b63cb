// The town that this copy serves. Every date and time in the app is on its clocks.
pub const name = "Alder Falls"
pub const time_zone = "America/New_York"
