// The canvases' colors. style.css repeats those that the legend and the figures share.
pub const night = "#07131d"
pub const shade = "#07131d80"
pub const rule = "#25404f"
pub const muted = "#8fabbb"
pub const bright = "#eaf6fb"
pub const meter = "#6fc3e0"
pub const meter_fill = "#6fc3e022"
pub const mark = "#ffd166"
pub const margin_wash = "#ffd16630"
pub const ash = "#d9a273"
pub const ash_grain = "#a8744c"
pub const found = "#7fe0b4"
pub const extra = "#ff8a70"
pub const extra_wash = "#ff8a7038"
pub const missed = "#c3a6ff"
pub const missed_wash = "#b08cff40"
