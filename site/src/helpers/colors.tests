// What things look like in the picture.
import test_tabs { TestColor }

pub fn is_water(color: TestColor) -> Bool { color.b > 45 and color.b > 2 * color.r }

pub fn is_line(color: TestColor) -> Bool { color.g > 200 and color.b > 200 and color.r < color.g }

pub fn is_amber(color: TestColor) -> Bool {
  color.r > 120 and color.r > color.g and color.g > color.b + 25
}

pub fn is_red(color: TestColor) -> Bool { color.r > 120 and color.r > 2 * color.g }

pub fn is_violet(color: TestColor) -> Bool {
  color.b > 120 and color.b > color.r + 25 and color.r > color.g + 10
}

pub fn is_grass(color: TestColor) -> Bool {
  color.g > 90 and color.g > color.r + 30 and color.g > color.b + 30
}

pub fn is_curb(color: TestColor) -> Bool { color.r > 65 and color.g > 65 and color.b > color.r }

pub fn is_leaves(color: TestColor) -> Bool { color.g > 30 and color.g > color.r + 12 }

pub fn is_roof(color: TestColor) -> Bool { color.b > 38 and color.b > color.g + 10 }

pub fn is_students_line(color: TestColor) -> Bool {
  color.g > 200 and color.g > color.r + 15 and color.g > color.b + 15
}
