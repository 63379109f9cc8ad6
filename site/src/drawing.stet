// The square in which the cord is drawn. It has units of its own, and its center is at 0, 0.

pub const width = 1000.0

pub fn view_box() -> Text { "{-width / 2.0} {-width / 2.0} {width} {width}" }

// How far across or down the square an x or a y is, for placing HTML on top of it.
pub fn percent(coordinate: F64) -> F64 { 50.0 + coordinate / (width / 100.0) }
