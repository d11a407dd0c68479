// The colors of the picture's five marks. style.css has them again, for the key.

pub const for_light = "#c8ff5e"
pub const for_dark = "#b78cff"
pub const unchanged = "#ffd98f"
pub const changed = "#8fe3ff"
pub const held = "#ffa9b8"
