// Lines up the numbers on the receipt and in the menu.

// A column of numbers is four wide, unless one of them needs more.
pub fn column_width(numbers: [Size]) -> Size { max(4, "{numbers.max() else 0}".size) }
