// The colors that mean something, or that pictures share. Scenery that's drawn in one place keeps
// its own. Each has six digits, so that two more can be added for its opacity.

// Words and outlines. The ink is style.css's too.
pub const ink = "#1f3148"
pub const label_gray = "#5d6b7e"

// The parts of a flight, which look the same on the rocket, its trail and its graphs.
pub const water_blue = "#1e90e8"
pub const logging_amber = "#ffb000"
pub const reading_cream = "#fff3c4"

// A height that's been read or a landing inside the fence, and a landing over it.
pub const good_green = "#14663a"
pub const bad_red = "#c0281b"

// The estimate's mark, inside the fence and over it. controls.css colors its words to match.
pub const estimate_blue = "#1d6fb8"
pub const estimate_warning = "#b84300"

// The club's own things, such as its rocket, its pump, its fence and its shirts. The red is also
// for whatever points, such as the gauge's needle and the mark on a graph.
pub const club_red = "#e5432e"
pub const club_orange = "#f5a623"
pub const club_purple = "#7a5ad6"
pub const off_white = "#fffdf6"
