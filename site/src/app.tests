// The page when the GPU is missing. Its other tests are in page/, a file for each subject.
import test_tabs { open_tab, wait }
import ./helpers/colors { is_line }
import ./helpers/visitor { visit }

with test_tabs

test "the town comes back as it was left after the GPU has been lost" {
  set_time_limit(8m)
  town = visit()
  for _ in 0..2 { town.drag((53.5, 39), (53.5, 39)) }
  town.tab.lose_gpu(1s)
  wait(3s)
  town.look()
  expect is_line(town.color(110, 46.5))
}

test "a browser with no GPU is told so" {
  tab = open_tab("/")
  wait(100ms)
  expect tab.is_visible("This page needs a browser that has WebGPU.")
}
