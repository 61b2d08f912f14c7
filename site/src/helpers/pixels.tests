// Tells what's on the canvas by its colors. A test has to `look` first, so that it's drawn.
import test_tabs { BrowserTab, TestColor, css }

pub fn color(tab: BrowserTab, x: Int, y: Int) -> TestColor {
  tab.color_at(css("canvas"), F64(x), F64(y))
}

pub fn brightness(c: TestColor) -> Int { c.r + c.g + c.b }

pub fn is_sea(c: TestColor) -> Bool { c.g > c.r + 40 and c.g > c.b and c.b > c.r }

pub fn is_road(c: TestColor) -> Bool {
  50 < c.r < 130 and (c.g - c.r).abs() < 14 and (c.b - c.r).abs() < 24
}

pub fn is_van(c: TestColor) -> Bool { c.r > 150 and c.r > c.g * 5 / 2 and c.r > c.b * 5 / 2 }

pub fn is_grass(c: TestColor) -> Bool { c.g > c.r > c.b + 20 }

pub fn is_dough(c: TestColor) -> Bool {
  c.r > 180 and c.r >= c.g > c.r - 40 and c.g > c.b > c.g - 55
}

pub fn is_crust(c: TestColor) -> Bool { c.r > 130 and c.r > c.g + 45 and c.g > c.b + 35 }

fn is_loaf(c: TestColor) -> Bool { c.r > c.g > c.b }

// Poppy seeds are slate blue under cloud, and nearer gray in the sun.
pub fn is_seed(c: TestColor) -> Bool {
  brightness(c) < 400 and (c.g - c.r).abs() < 20 and c.b > c.g - 15
}

// This is paler than the crust, and yellower than raw sesame.
pub fn is_pale_gold(c: TestColor) -> Bool { c.r > 215 and c.g > c.r - 42 and 40 < c.g - c.b < 90 }

// How many pixels of a column are of this kind.
pub fn across(tab: BrowserTab, x: Int, is_kind: fn(TestColor) -> Bool) -> Int {
  List.filled_by(60, k => k * 5).count(y => is_kind(color(tab, x, y))) * 5
}

// Whether any pixel within six of a place is of this kind.
pub fn is_near(tab: BrowserTab, x: Int, y: Int, is_kind: fn(TestColor) -> Bool) -> Bool {
  for down in -3..=3 {
    for right in -3..=3 {
      if is_kind(color(tab, x + right * 2, y + down * 2)) { return true }
    }
  }

  false
}

// How much the brightness changes from pixel to pixel, along 24 of them.
pub fn roughness(tab: BrowserTab, left: Int, y: Int) -> Int {
  row = List.filled_by(24, k => brightness(color(tab, left + k, y)))
  List.filled_by(23, k => (row[k + 1] - row[k]).abs()).sum()
}

// Which of a grid of pixels round a place are poppy seeds.
pub fn seeds_near(tab: BrowserTab, x: Int, y: Int) -> List<(Int, Int)> {
  grid = List.filled_by(121, k => (x - 20 + k % 11 * 4, y - 24 + k / 11 * 4))
  grid.filter(((column, row)) => is_seed(color(tab, column, row)))
}

// The rest read the stretch that `look_at_stretch` shows.

// How far down the window the loaf begins, in each of some columns. It's none where there's no
// loaf.
pub fn north_edge(tab: BrowserTab) -> List<Int?> {
  [60, 170, 200, 215, 240, 265, 285, 310].map(x => {
    List.filled_by(62, k => k * 2).first_where(y => is_loaf(color(tab, x, y)))
  })
}

pub fn has_fold(edge: [Int?]) -> Bool { edge.any(y => y is some(top) and top < 60) }

// Which of eight places are bubbly. The first four are just inside the leaf, and the rest outside.
pub fn crumb(tab: BrowserTab) -> List<Bool> {
  inside = [(58, 166), (136, 166), (98, 152), (98, 190)]
  outside = [(14, 166), (182, 166), (98, 126), (98, 216)]
  (inside[..] + outside).map(((x, y)) => roughness(tab, x, y) > 900)
}
