import test_tabs { BrowserTab, css, open_tab, wait }
import ./kitchen/blade { Pose }
import ./kitchen/wrist { Wrist }
import ./rules/plane { vec }
import ./tabs {
  color_at, hold_key, hue_at, look, open_stall, point_at, sweep_up, take_the_scrapers, tap_at,
}

with test_tabs

test "the page says so if there's no GPU" {
  expect open_tab("/").is_visible("This page needs WebGPU.")
}

test "the first dish goes as README.md says" {
  set_time_limit(1920s)
  tab = open_stall()
  tab.set_frame_rate(10)
  expect tab.texts(css("hgroup > *")) == ["Chicken kottu", "With gravy"]
  expect tab.is_visible("24 pieces") and milligrams_in(tab, ".weights dd")[0] == 442_131
  wait(3s)

  take_the_scrapers(tab)
  wait(1s)
  expect hint(tab).starts_with("Tap to chop")

  point_at(tab, 155, 0)
  tab.pointer_down()
  wait(20s)
  tab.pointer_up()
  expect tab.texts(css(".weights dt"))[1].replace(" pieces", "").to_int() is some(count)
    and count > 100
  expect milligrams_in(tab, ".weights dd") == [442_131, 442_131, 0]

  tab.set_frame_rate(60)
  sweep_up(tab, 180, 0)
  tab.set_frame_rate(10)
  for key in ["g", "g", "t"] { tab.press(key) }
  wait(1s)
  expect gravy_weights(tab)[0] == 50_000 and hint(tab).starts_with("“")
  expect 0 < milligrams_in(tab, ".weights dd")[2] < 5000

  tab.press("p")
  wait(5s)
  expect milligrams_in(tab, ".weights dd").sum() == 442_131
  expect tab.texts(css(".stars")) == ["☆☆☆☆☆"] and not tab.is_visible("Too big: 0.000 g")

  for key in ["n", "c"] { tab.press(key) }
  wait(1s)
  expect tab.texts(css("hgroup > *")) == ["Vegetable kottu", "Dry"]
  expect hint(tab).starts_with("The cook is at work.")
}

test "the first picture has the stall and every ingredient" {
  set_time_limit(1920s)
  tab = open_stall()
  look(tab)
  expect hue_at(tab, 70, -70) == :dark
  expect hue_at(tab, 0, -250) == :teal
  expect hue_at(tab, -110, 30) == :cream
  expect hue_at(tab, -5, -38) == :orange
  expect hue_at(tab, -150, -102) == :green
  expect hue_at(tab, 27, -131) == :pink
  expect hue_at(tab, 153, -107) == :orange
  expect hue_at(tab, 0, 135) == :red
  expect hue_at(tab, -303, 0) == :blue
  expect hue_at(tab, -385, 28) == :green and hue_at(tab, 368, 115) == :brown

  // The flame goes out, and an egg goes from the bowl.
  expect hue_at(tab, -378, -165) == :cream
  tab.click("Off")
  tab.click("Crack an egg")
  wait(50ms)
  look(tab)
  expect hue_at(tab, -303, 0) == :dark and hue_at(tab, -378, -165) == :brown
  expect hue_at(tab, -21, -84) == :orange  // Its yolk is still high above the griddle.
}

// Gravy has far more green in it than the bowl's clay has.
fn is_gravy_at(tab: BrowserTab, x: F64, y: F64) -> Bool {
  color = color_at(tab, x, y)
  color.r > 150 and color.g > 100 and color.g > color.b * 2
}

test "the ladle is seen to pour, and to leave a puddle and an empty bowl" {
  set_time_limit(1920s)
  tab = open_stall()
  tap_at(tab, 285, -195)
  tab.click("Off")
  look(tab)
  expect is_gravy_at(tab, 356, 136) and hue_at(tab, 395, 173) == :gray
  expect hue_at(tab, 45, 0) == :dark and hue_at(tab, 62, -63) == :dark

  tab.click("Pour gravy")
  wait(350ms)
  look(tab)
  expect hue_at(tab, 62, -63) == :gray and hue_at(tab, 395, 173) != :gray
  expect is_gravy_at(tab, 22, -40)  // The stream hides the white of an egg.

  for _ in 0..5 { tab.press("g") }
  wait(2s)
  look(tab)
  expect [45.0, -45.0].any(x => is_gravy_at(tab, x, 0))  // Either may be under a highlight.
  expect not is_gravy_at(tab, 22, -40)
  expect not is_gravy_at(tab, 356, 136) and hue_at(tab, 395, 173) == :gray
}

test "a tap opens a cut in the picture, and both scrapers follow the pointer" {
  set_time_limit(1920s)
  tab = open_stall()
  tap_at(tab, 132, 140)
  wait(600ms)
  look(tab)
  expect hue_at(tab, 150, 135) == :gray and hue_at(tab, -150, 135) == :gray
  expect hue_at(tab, 137, 168) == :red and hue_at(tab, -137, 168) == :blue

  point_at(tab, 200, -150)
  wait(600ms)
  look(tab)

  // The tomato's halves have hopped apart, at right angles to the blade.
  expect [-1.0, 0.0, 1.0].map(side => hue_at(tab, 132.0 + side * 20.0, 140.0 + side * 29.0))
    == [:red, :dark, :red]
}

test "a scraper that has just come down is seen to end at the tips of the edge that cuts" {
  set_time_limit(1920s)
  tab = open_stall()
  tap_at(tab, 210, 60)
  wait(83ms)
  look(tab)

  pose = Pose { at: vec(210, 60), angle: Wrist().pose.angle }
  for tip in [pose.edge().from, pose.edge().to] {
    (on_plate, outward) = (tip + pose.normal() * 3.0, (tip - pose.at).normalize_or_zero() * 2.5)
    expect [on_plate - outward, on_plate + outward].map(at => hue_at(tab, at.x, at.y))
      == [:gray, :dark]
  }
}

test "the ticket weighs the pieces, and the controls work" {
  set_time_limit(1920s)
  tab = open_stall()
  expect tab.texts(css("h2")) == ["Chicken kottu"]
  expect tab.texts(css(".weights > *"))
    == ["Put on", "442.131 g", "24 pieces", "442.131 g", "Tasted", "0.000 g"]
  expect tab.has_text(css(".hint"), "The cook is at work.") and tab.is_disabled("Call the cook")

  tab.click("Off")
  tap_at(tab, 120, 30)
  wait(1s)
  expect tab.has_text(css(".hint"), "Tap to chop")
    and tab.attribute("Off", "aria-pressed") == "true"
  expect tab.texts(css(".meter b")) == ["0", "0", "0", "0"]
  expect tab.texts(css(".weights > *"))
    == ["Put on", "442.131 g", "26 pieces", "442.131 g", "Tasted", "0.000 g"]

  tab.click("High")
  tab.click("Crack an egg")
  for _ in 0..3 { tab.press("e") }
  wait(2s)
  expect tab.is_disabled("Crack an egg")
  expect tab.texts(css(".meter > span, .meter b"))
    == ["Even size", "0", "Mixing", "0", "Browning", "7", "Gravy", "0"]
  expect tab.texts(css(".weights > *"))
    == ["Put on", "511.557 g", "29 pieces", "511.557 g", "Tasted", "0.000 g"]

  tab.click("Sound")
  expect tab.attribute("Sound", "aria-pressed") == "false"

  tab.click("Call the cook")
  wait(50ms)
  expect tab.has_text(css(".hint"), "The cook is at work.")
}

test "an unchopped dish lands on the leaf, and is all picked out into the first saucer" {
  set_time_limit(1920s)
  tab = open_stall()
  tab.click("Plate it")
  wait(2s)
  look(tab)
  expect hue_at(tab, -95, 0) != :green and hue_at(tab, 215, -172) == :brown

  wait(3s)
  look(tab)
  expect hue_at(tab, -95, 0) == :green
  expect hue_at(tab, 215, -172) == :red  // A tomato is on top.
  expect tab.texts(css(".saucers li"))
    == ["Too big: 442.131 g", "Never browned: 0.000 g", "Burnt: 0.000 g", "Soggy: 0.000 g"]
  expect tab.texts(css(".weights > *"))
    == ["Served", "0.000 g", "Picked out", "442.131 g", "Tasted", "0.000 g"]
  expect tab.texts(css(".verdict > *")) == ["☆☆☆☆☆", "0 out of 100"]
  expect tab.is_visible("“Some of this needs a knife and fork.”")

  tab.click("Next order")
  wait(50ms)
  expect tab.texts(css("h2")) == ["Vegetable kottu"] and tab.count(css(".saucers")) == 0
}

test "a tap chops the roti that it's on, while the view is still sliding back to the griddle" {
  set_time_limit(1920s)
  tab = open_stall()
  tab.press("p")
  wait(1500ms)
  tab.press("n")
  wait(650ms)
  look(tab)
  expect hue_at(tab, -410, 0) == :cream

  tap_at(tab, -410, 0)
  wait(500ms)
  expect not tab.is_visible("24 pieces") and tab.has_text(css(".weights"), "pieces")
}

test "the cook stays away from a dish that the player has left, until C is pressed" {
  set_time_limit(1920s)
  tab = open_stall()
  tap_at(tab, 120, 30)
  tab.click("Off")
  tab.set_frame_rate(10)
  wait(60s)
  expect tab.has_text(css(".hint"), "Tap to chop") and tab.is_visible("26 pieces")

  tab.press("c")
  wait(4s)
  expect tab.has_text(css(".hint"), "The cook is at work.") and not tab.is_visible("26 pieces")
}

test "clicks beside the griddle leave the cook at work, and a drag onto it sends him away" {
  set_time_limit(1920s)
  tab = open_stall()
  tab.set_frame_rate(10)

  // These are the gravy bowl, the counter, the title and the ticket.
  for (x, y) in [(368.0, 146.0), (-330.0, -60.0), (0.0, -253.0), (380.0, -100.0)] {
    tap_at(tab, x, y)
    point_at(tab, 0, 0)  // The pointer is over the steel by the next frame, but isn't pressed.
    wait(200ms)
    expect hint(tab).starts_with("The cook is at work.")
  }

  expect gravy_weights(tab)[0] == 0 and tab.is_visible("24 pieces")
  for key in ["p", "n"] { tab.press(key) }
  wait(1s)
  point_at(tab, -330, -60)
  tab.pointer_down()
  for (x, words) in [(-301.0, "The cook is at work."), (-297.0, "Tap to chop")] {
    point_at(tab, x, -60)
    wait(200ms)
    expect hint(tab).starts_with(words)
  }
}

test "a tap on a plated dish leaves the cook to start the next order, after twelve seconds" {
  set_time_limit(1920s)
  tab = open_stall()
  tab.set_frame_rate(10)
  tab.press("p")
  wait(3s)
  tap_at(tab, 0, 0)
  wait(8800ms)
  expect tab.texts(css("h2")) == ["Chicken kottu"] and tab.is_visible("Next order")
  wait(900ms)
  expect tab.texts(css("h2")) == ["Vegetable kottu"]
  expect hint(tab).starts_with("The cook is at work.")
}

test "holding E cracks one egg, and holding G pours one ladle" {
  set_time_limit(1920s)
  tab = open_stall()
  hold_key(tab, "e")
  expect tab.is_visible("25 pieces") and tab.is_enabled("Crack an egg")
  hold_key(tab, "g")
  expect gravy_weights(tab)[0] == 25_000
}

// The milligrams that the ticket shows as poured, in the food, on the steel and boiled off.
fn gravy_weights(tab: BrowserTab) -> List<Int> {
  expect tab.texts(css(".gravy dt"))
    == ["Gravy poured", "In the food", "On the steel", "Boiled off"]
  milligrams_in(tab, ".gravy dd")
}

fn milligrams_in(tab: BrowserTab, selector: Str) -> List<Int> {
  tab.texts(css(selector)).map(
    text => text.replace(".", "").replace(" g", "").to_int() else panic("{text} isn't a weight")
  )
}

test "the ticket accounts for six ladles, keeps its figures once plated, and then starts afresh" {
  set_time_limit(1920s)
  tab = open_stall()
  tab.set_frame_rate(10)
  expect tab.texts(css(".request")) == ["With gravy"] and gravy_weights(tab) == [0, 0, 0, 0]
  tap_at(tab, 120, 30)
  tab.click("Off")
  for _ in 0..7 {
    tab.press("g")
    wait(2s)
  }

  [poured, in_food, on_steel, boiled_off] = gravy_weights(tab) else panic("a weight is missing")
  expect (poured, in_food + on_steel, boiled_off) == (150_000, 150_000, 0) and in_food > 0
  expect tab.is_disabled("Pour gravy")
    and tab.texts(css(".weights dd")) == ["442.131 g", "442.131 g", "0.000 g"]

  // The puddles go on boiling after the food has left them.
  tab.click("High")
  wait(1s)
  tab.click("Plate it")
  wait(200ms)
  plated = gravy_weights(tab)
  expect plated[0] == 150_000 and plated[1..].sum() == 150_000 and plated.all(weight => weight > 0)
  tab.press("g")
  wait(3s)
  expect gravy_weights(tab) == plated
    and tab.texts(css(".weights dd")) == ["0.000 g", "442.131 g", "0.000 g"]

  tab.click("Next order")
  wait(200ms)
  expect tab.texts(css(".request")) == ["Dry"] and gravy_weights(tab) == [0, 0, 0, 0]
  expect tab.texts(css(".meter b")).last() == "100"
  tab.click("Pour gravy")
  wait(200ms)
  expect gravy_weights(tab)[0] == 25_000 and tab.texts(css(".meter b")).last() != "100"
}

// Most of six ladles runs off the food, so the two figures can't be taken for each other.
test "the ticket tells the gravy in the food from that on the steel, before and after plating" {
  set_time_limit(1920s)
  tab = open_stall()
  tab.set_frame_rate(10)
  take_the_scrapers(tab)
  tab.click("Off")
  for _ in 0..6 { tab.press("g") }
  wait(10s)
  for is_plated in [false, true] {
    if is_plated { tab.press("p") }
    wait(200ms)
    expect tab.is_visible("Next order") == is_plated
    [poured, in_food, on_steel, boiled_off] = gravy_weights(tab) else panic("a weight is missing")
    expect (poured, in_food + on_steel, boiled_off) == (150_000, 150_000, 0)
    expect 40_000 <= in_food <= 55_000
  }
}

// The page's own claim is what checks this, since a test can't listen.
test "the keyboard alone starts the sound" {
  set_time_limit(1920s)
  (button, key) = each(("Off", "e"), ("Off", "space"), ("Sound", "enter"))
  tab = open_stall()
  before = tab.screen()
  tab.press_in(button, key)
  wait(50ms)
  expect tab.screen() != before
}

test "a finger chops, and a second finger is ignored" {
  set_time_limit(1920s)
  tab = open_stall()
  tab.finger_down(css("canvas"), 765, 465)
  tab.finger_down(css("canvas"), 600, 300, finger: 2)
  wait(500ms)
  tab.finger_up(finger: 2)
  tab.finger_up()
  expect tab.is_visible("24 pieces")

  wait(500ms)
  tab.finger_down(css("canvas"), 480, 232)
  tab.finger_up()
  wait(600ms)
  expect not tab.is_visible("24 pieces") and tab.has_text(css(".weights"), "pieces")
}

test "two thumbs that take turns within one frame chop twice, and sweep nothing" {
  set_time_limit(1920s)
  tab = open_stall()
  for (finger, x) in [(1, 155.0), (2, -155.0)] {
    tab.finger_down(css("canvas"), 480.0 + x, 270, finger: finger)
    wait(100ms)
    tab.finger_up(finger: finger)
  }

  wait(1s)
  look(tab)
  expect hue_at(tab, -5, -38) == :orange and hue_at(tab, 5, 38) == :orange
  expect tab.texts(css(".weights dt"))[1] == "30 pieces"
}

// How bright the bare steel is along the far side, where the steam drifts.
fn haziness(tab: BrowserTab) -> Int {
  List.filled_by(13, k => color_at(tab, F64(k) * 10.0 - 60.0, -185).g).max() else 0
}

test "an egg sets and steams but stays pale on top, and a toss shows its burnt underside" {
  set_time_limit(1920s)
  tab = open_stall()
  tab.click("High")
  take_the_scrapers(tab)
  look(tab)
  (raw_white, clear_air) = (color_at(tab, -42, -38), haziness(tab))

  tab.set_frame_rate(10)
  wait(28s)
  tab.set_frame_rate(60)
  wait(100ms)
  look(tab)
  expect color_at(tab, -42, -38).b > raw_white.b + 50 and haziness(tab) > clear_air + 10
  expect hue_at(tab, 5, 38) == :orange and hue_at(tab, -70, 30) == :cream

  sweep_up(tab, 180, 50)
  point_at(tab, 285, 195)
  wait(1500ms)
  look(tab)
  expect hue_at(tab, -70, 30) == :dark  // The egg has landed on the roti.
}

test "the dish is still there after the GPU has been lost" {
  set_time_limit(1920s)
  tab = open_stall()
  tap_at(tab, 120, 30)
  wait(500ms)
  tab.lose_gpu(1s)
  wait(3s)
  look(tab)
  expect tab.is_visible("26 pieces") and hue_at(tab, 0, 135) == :red
}

// ## Tasting

fn hint(tab: BrowserTab) -> Text { tab.texts(css(".hint")).join("") }

test "a taste before any chop takes nothing, and says so for four seconds" {
  set_time_limit(1920s)
  tab = open_stall()
  tab.press("t")
  wait(50ms)
  expect hint(tab) == "Chop it smaller first."
  expect tab.texts(css(".weights > *"))
    == ["Put on", "442.131 g", "24 pieces", "442.131 g", "Tasted", "0.000 g"]

  wait(3900ms)
  expect hint(tab) == "Chop it smaller first."
  wait(100ms)
  expect hint(tab).starts_with("The cook is at work.")

  // There are still three tastes.
  tab.set_frame_rate(10)
  wait(8s)
  for _ in 0..3 {
    expect tab.is_enabled("Taste")
    tab.click("Taste")
    wait(200ms)
  }

  expect tab.is_disabled("Taste") and tab.is_disabled("Call the cook")
}

test "the ticket weighs three tastes, before and after plating, and then starts afresh" {
  set_time_limit(1920s)
  tab = open_stall()
  tab.set_frame_rate(10)
  wait(12s)
  var tasted = 0
  for is_eaten in [true, true, true, false] {
    hold_key(tab, "t")
    wait(1s)
    [put_on, left, now] = milligrams_in(tab, ".weights dd") else panic("a weight is missing")
    expect (put_on, left + now) == (442_131, 442_131) and (now > tasted) == is_eaten
    expect hint(tab) == "“It's too dry. Where's my gravy?”"
    tasted = now
  }

  expect tab.is_disabled("Taste") and tab.is_disabled("Call the cook")
  tab.press("p")
  wait(200ms)
  [served, picked, eaten] = milligrams_in(tab, ".weights dd") else panic("a weight is missing")
  expect tab.texts(css(".weights dt")) == ["Served", "Picked out", "Tasted"]
  expect (served + picked + eaten, eaten) == (442_131, tasted)

  tab.press("n")
  wait(200ms)
  expect tab.texts(css(".weights dd")).last() == "0.000 g" and tab.is_enabled("Taste")
}

test "plating ends a taste's words, and T then does nothing" {
  set_time_limit(1920s)
  tab = open_stall()
  for key in ["t", "p"] {
    tab.press(key)
    wait(50ms)
  }

  plated = tab.screen()
  tab.press("t")
  wait(50ms)
  expect hint(tab) == "“Some of this needs a knife and fork.”" and tab.screen() == plated
  tab.press("n")
  wait(50ms)
  expect hint(tab).starts_with("The cook is at work.")
}

test "a spoon is seen to lift the tasted piece, and to leave bare steel" {
  set_time_limit(1920s)
  tab = open_stall()
  tab.click("Off")
  for x in [150.0, 165.0, 180.0] {
    point_at(tab, x, -135)
    wait(500ms)
    tap_at(tab, x, -135)
    wait(500ms)
  }

  // The blue scraper has chopped a tip off a leek.
  point_at(tab, 285, -195)
  wait(1s)
  look(tab)
  expect hue_at(tab, -88, -107) == :green and hue_at(tab, -98, -170) == :dark

  tab.press("t")
  wait(867ms)
  look(tab)
  expect hue_at(tab, -88, -107) == :dark
  expect hue_at(tab, -88, -156) == :green and hue_at(tab, -98, -170) == :gray

  wait(1s)
  look(tab)
  expect [-107.0, -156.0].all(y => hue_at(tab, -88, y) == :dark)
}
