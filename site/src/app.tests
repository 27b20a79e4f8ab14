import test_tabs { open_tab, wait }
import ./tabs { hue_at, look, open_stall, point_at, tap_at }

with test_tabs

test "the page says so if there's no GPU" {
  expect open_tab("/").is_visible("This page needs WebGPU.")
}

test "the first picture has the stall and every ingredient" {
  set_time_limit(120s)
  tab = open_stall()
  look(tab)
  expect hue_at(tab, 70, -70) == :dark
  expect hue_at(tab, 0, -250) == :teal
  expect hue_at(tab, -110, 30) == :cream
  expect hue_at(tab, -5, -38) == :orange
  expect hue_at(tab, -150, -102) == :green
  expect hue_at(tab, 27, -131) == :pink
  expect hue_at(tab, 153, -107) == :orange
  expect hue_at(tab, 0, 135) == :red
}

test "a tap opens a cut in the picture, and both scrapers follow the pointer" {
  set_time_limit(120s)
  tab = open_stall()
  tap_at(tab, 132, 140)
  wait(600ms)
  look(tab)
  expect hue_at(tab, 150, 135) == :gray and hue_at(tab, -150, 135) == :gray
  expect hue_at(tab, 137, 168) == :red and hue_at(tab, -137, 168) == :blue

  point_at(tab, 200, -150)
  wait(600ms)
  look(tab)

  // The tomato's halves have hopped apart, at right angles to the blade.
  expect [-1.0, 0.0, 1.0].map(side => hue_at(tab, 132.0 + side * 20.0, 140.0 + side * 29.0))
    == [:red, :dark, :red]
}
