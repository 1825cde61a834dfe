// The page itself. Each rule's tests, on the page too, are in tests/.
import test_tabs { open_tab }
import ./tests/pixels { color_at, is_cookie, is_rose, look }
import ./tests/tabs { open_kitchen, skip_ahead }

with test_tabs

test "the page says so if there's no GPU" {
  expect open_tab("/").is_visible("This page needs WebGPU.")
}

test "left alone, it pipes the butterfly, and goes on after the GPU is lost" {
  set_time_limit(240s)
  tab = open_kitchen()
  skip_ahead(tab, 4s)
  tab.lose_gpu(missing_for: 1s)
  skip_ahead(tab, 3s)
  look(tab)

  // The bead has gone round the foot of the right wing, but not yet the left.
  expect is_rose(color_at(tab, 212.0, 212.8))
  expect is_cookie(color_at(tab, 88.0, 211.0))
}
