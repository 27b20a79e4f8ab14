import test_tabs { css, open_blank_tab, open_tab, wait }

with test_tabs

test "the page says so if there's no GPU" {
  expect open_tab("/").is_visible("This page needs WebGPU.")
}

test "the dark steel is set into a teal counter" {
  tab = open_blank_tab()
  tab.add_gpu()
  tab.resize(432, 270)
  tab.visit("/")
  wait(50ms)
  (steel, counter) = (tab.color_at(css("canvas"), 216, 135), tab.color_at(css("canvas"), 216, 8))
  expect steel.r < 70 and steel.g < 70 and steel.b > 30
  expect counter.g > 60 and counter.r < 40
}
