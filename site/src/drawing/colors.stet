// The drawing's own colors, which are the same in dark mode and in the saved SVG.

pub const ink = "#2b241c"
pub const paper = "#fffdf7"
