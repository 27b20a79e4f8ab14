// Measures the page's text and controls, in windows of many shapes.
import test_tabs { BoundingBox, BrowserTab, css, open_blank_tab, wait }
import ./draw/condiments
import ./draw/scene { Scene, sample_scene }
import ./kitchen/judge { Fault }
import ./kitchen/plate { plate_at, plate_radius, saucer_at, saucer_radius, serving_place }
import ./rules/plane { Vec, vec }
import ./tabs { open_stall }

with test_tabs

const phones = [(320, 568), (360, 640), (375, 553), (375, 667), (390, 844), (667, 375), (844, 390)]

// These have the browser's bars showing.
const small_phones = [
  (802, 293), (568, 270), (667, 331), (658, 320), (320, 454), (375, 500), (414, 568),
]

const larger = [
  (768, 1024), (1024, 768), (700, 800), (800, 760), (900, 600), (960, 600), (960, 540),
  (1920, 1080),
]

data Part { name: Text, box: BoundingBox }

fn part(tab: BrowserTab, target: Str) -> Part {
  Part { name: target, box: tab.bounding_box(target) }
}

fn scene_in(window: Vec) -> Scene { sample_scene(aspect: F32(window.x / window.y)) }

// Something in the picture, which is this many millimeters from its middle.
fn drawn(name: Str, window: Vec, at: Vec, half_size: Vec) -> Part {
  scale = window.y / F64(scene_in(window).camera.size.y)
  (corner, size) = (window / 2.0 + (at - half_size) * scale, half_size * (2.0 * scale))
  Part { name, box: BoundingBox { x: corner.x, y: corner.y, width: size.x, height: size.y } }
}

fn middle_of(box: BoundingBox) -> Vec { vec(box.x + box.width / 2.0, box.y + box.height / 2.0) }

// What's wrong with a window that has these buttons, and these things in its picture.
fn faults_in(tab: BrowserTab, window: Vec, labels: [Str], picture: [Part]) -> List<Text> {
  buttons = labels.map(label => part(tab, label))
  texts = [".ticket", ".hint"].map(selector => part(tab, css(selector)))
  var faults = List<Text>()
  for button in buttons {
    if buttons.count(other => (middle_of(other.box).y - middle_of(button.box).y).abs() < 4.0) < 2 {
      faults.push("{button.name} is alone on its row")
    }
  }

  on_page = buttons + texts
  for k, one in on_page {
    BoundingBox { x, y, width, height } = one.box
    if min(x, y) < 0.0 or x + width > window.x + 0.5 or y + height > window.y + 0.5 {
      faults.push("{one.name} is cut off")
    }

    for other in on_page[..k] + picture {
      if one.box.overlaps(other.box) { faults.push("{one.name} overlaps {other.name}") }
    }
  }

  if tab.overflows_horizontally(css(".ticket")) { faults.push("the ticket overflows") }
  faults.map(fault => "{window.x} by {window.y}: {fault}")
}

fn faults_while_cooking(tab: BrowserTab, window: Vec) -> List<Text> {
  (at, radius) = (condiments.bowls(scene_in(window)).gravy.to_f64(), F64(condiments.bowl_radius))
  bowl = drawn("the gravy bowl", window, at, vec(radius, radius))
  expect middle_of(bowl.box).x < window.x and middle_of(bowl.box).y < window.y
  faults_in(
    tab,
    window,
    [
      "Off", "Low", "Medium", "High", "Crack an egg", "Pour gravy", "Taste", "Call the cook",
      "Plate it", "Sound",
    ],
    [bowl, drawn("the griddle", window, vec(0, 0), vec(299, 209))],
  )
}

fn faults_once_served(tab: BrowserTab, window: Vec) -> List<Text> {
  var picture: List<Part> = [
    drawn("the plate", window, plate_at - serving_place, vec(1, 1) * plate_radius),
  ]
  for k, fault in Fault.all {
    picture.push(
      drawn(fault.label, window, saucer_at(fault) - serving_place, vec(1, 1) * saucer_radius)
    )
    picture.push(part(tab, css(".saucers li:nth-child({k + 1})")))
  }

  faults_in(tab, window, ["Next order", "Sound"], picture)
}

test "no button is alone on a row, and nothing overlaps" {
  set_time_limit(1920s)
  has_touch = each(true, false)
  tab = open_blank_tab()
  tab.add_gpu()
  if has_touch { tab.add_touch_screen() }
  tab.resize(320, 240)
  tab.visit("/")
  tab.set_gpu_drawing(false)
  wait(50ms)

  // The second order has the longest name, and six ladles make the widest figures.
  for key in ["p", "n", "g", "g", "g", "g", "g", "g"] { tab.press(key) }
  var faults = List<Text>()
  for hint in ["The cook is at work.", "Tap to chop", "Chop it smaller", "Some of this needs"] {
    is_served = hint == "Some of this needs"
    match hint {
      "Tap to chop" => tab.click(css("canvas"))
      "Chop it smaller" => tab.press("t")
      "Some of this needs" => tab.press("p")
      else => {}
    }

    wait(50ms)
    expect tab.has_text(css(".hint"), hint)
    for (width, height) in small_phones[..] + phones + larger {
      tab.resize(width, height)
      window = vec(F64(width), F64(height))
      faults.append(
        if is_served { faults_once_served(tab, window) } else { faults_while_cooking(tab, window) }
      )
    }
  }

  expect faults.join("\n") == ""
}

test "the title is shown only in a wide or an upright window that's tall enough" {
  set_time_limit(1920s)
  tab = open_stall()
  for (width, height, is_shown) in [
    (800, 360, true), (800, 359, false), (390, 640, true), (390, 639, false), (1024, 768, false),
  ] {
    tab.resize(width, height)
    expect (width, height, tab.is_visible(css("h1"))) == (width, height, is_shown)
  }
}
