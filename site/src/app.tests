// The page itself. Each rule's tests, on the page too, are in tests/.
import test_tabs { open_tab }
import ./tests/pixels { color_at, is_cookie, is_rose, look }
import ./tests/tabs { distance, finished_caption, only_path, open_kitchen, skip_ahead }

with test_tabs

test "the page says so if there's no GPU" {
  expect open_tab("/").is_visible("This page needs WebGPU.")
}

test "left alone, it pipes the butterfly, and goes on after the GPU is lost" {
  set_time_limit(240s)
  tab = open_kitchen()
  skip_ahead(tab, 4s)
  tab.lose_gpu(missing_for: 1s)
  skip_ahead(tab, 3s)
  look(tab)

  // The bead has gone round the foot of the right wing, but not yet the left.
  expect is_rose(color_at(tab, 212.0, 212.8))
  expect is_cookie(color_at(tab, 88.0, 211.0))
}

test "the example in README.md runs as shown" {
  set_time_limit(240s)
  tab = open_kitchen()
  tab.click("Tour the cookies")
  tab.click("Heart")
  expect finished_caption(tab) == "One unbroken bead, 5.88 m long."

  // With the tour off, the heart is still there for someone who's slow to save it.
  skip_ahead(tab, 9s)
  tab.click("Save SVG")
  [file] = tab.downloads() else panic("expected one file")
  expect file.name == "bead.svg" and file.text().contains(`stroke="black"`)
  path = only_path(file.text())
  length = List.filled_by(path.size - 1, i => distance(path[i], path[i + 1])).sum()
  expect (length / 10.0).round() == 588.0
}
