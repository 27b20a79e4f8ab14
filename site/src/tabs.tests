// Opens the page on a GPU, and finds places in its picture by their millimeters on the counter.
import test_tabs { BrowserTab, TestColor, css, open_blank_tab, wait }
import ./playing { near_right_corner }

// This window shows one millimeter in each pixel. Drawing is slow, so it's off until `look`.
pub fn open_stall() -> BrowserTab {
  tab = open_blank_tab()
  tab.add_gpu()
  tab.resize(960, 540)
  tab.visit("/")
  tab.set_gpu_drawing(false)
  wait(50ms)
  tab
}

pub fn look(tab: BrowserTab) {
  tab.set_gpu_drawing(true)
  wait(17ms)
  tab.set_gpu_drawing(false)
}

pub fn point_at(tab: BrowserTab, x: F64, y: F64) {
  tab.point_at(css("canvas"), 480.0 + x, 270.0 + y)
}

pub fn tap_at(tab: BrowserTab, x: F64, y: F64) {
  point_at(tab, x, y)
  tab.pointer_down()
  tab.pointer_up()
}

pub fn take_the_scrapers(tab: BrowserTab) { tap_at(tab, near_right_corner.x, near_right_corner.y) }

// Keeps a key down for long enough that it repeats three times.
pub fn hold_key(tab: BrowserTab, key: Str) {
  tab.key_down(key)
  for _ in 0..3 {
    wait(33ms)
    tab.key_repeat(key)
  }

  tab.key_up(key)
  wait(50ms)
}

// Drags quickly up the middle of the griddle, and lets go.
pub fn sweep_up(tab: BrowserTab, from_y: Int, to_y: Int) {
  point_at(tab, 0, F64(from_y))
  wait(300ms)
  tab.pointer_down()
  for risen in 0..=from_y - to_y by 10 {
    point_at(tab, 0, F64(from_y - risen))
    wait(17ms)
  }

  tab.pointer_up()
  wait(50ms)
}

pub fn color_at(tab: BrowserTab, x: F64, y: F64) -> TestColor {
  tab.color_at(css("canvas"), 480.0 + x, 270.0 + y)
}

// A plain name for the color at a place.
pub fn hue_at(tab: BrowserTab, x: F64, y: F64) -> Hue {
  TestColor { r, g, b, .. } = color_at(tab, x, y)
  if max(r, max(g, b)) < 85 and (g - r).abs() < 30 { return :dark }
  if r * 2 < g and r * 2 < b {
    return if b > g + 50 { :blue } else { :teal }
  }

  if g > r + 20 and g > b + 40 { return :green }
  if r > g * 2 and r > b * 2 { return :red }
  if r > b * 2 {
    return if r > 215 { :orange } else { :brown }
  }

  if b > g and r > g + 12 { return :pink }
  if r > b + 25 { :cream } else { :gray }
}

pub type Hue = dark | gray | cream | brown | orange | red | pink | green | teal | blue
