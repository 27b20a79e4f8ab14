import test_tabs { open_tab }
import ./tabs { hue_at, look, open_stall }

with test_tabs

test "the page says so if there's no GPU" {
  expect open_tab("/").is_visible("This page needs WebGPU.")
}

test "the first picture has the stall and every ingredient" {
  set_time_limit(120s)
  tab = open_stall()
  look(tab)
  expect hue_at(tab, 70, -70) == :dark
  expect hue_at(tab, 0, -250) == :teal
  expect hue_at(tab, -110, 30) == :cream
  expect hue_at(tab, -5, -38) == :orange
  expect hue_at(tab, -150, -102) == :green
  expect hue_at(tab, 27, -131) == :pink
  expect hue_at(tab, 153, -107) == :orange
  expect hue_at(tab, 0, 135) == :red
}
