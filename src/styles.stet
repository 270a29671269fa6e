import extra/tui { Style }

pub const bold = Style { bold: true }
pub const muted = Style { dim: true }
pub const good = Style { color: :green, bold: true }
pub const bad = Style { color: :red, bold: true }

// A column of numbers is four wide, unless one of them needs more.
pub fn column_width(numbers: [Size]) -> Size { max(4, "{numbers.max() else 0}".size) }
