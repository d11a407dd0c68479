// The numbers of the houses that the tales speak of, by who lives in them.

// These are in Pump Lane.
pub const tolleys = 0
pub const dunnocks = 1
pub const sallows = 2
pub const okes = 3

// Wilf walks past the Larkins' gate, and Martha goes to a birth at the Winters' farm.
pub const larkins = 6
pub const winters = 7
