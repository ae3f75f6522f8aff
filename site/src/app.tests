// The page as a whole. Each view's tests are beside it, and art/picture.tests has the drawing.
import shading { vec2 }
import test_tabs { css, open_tab, wait }
import ./page_helpers { finish_trial, open_lab, rows, start_with, status, tap }
import ./picture_helpers { grow, open_small_lab }

with test_tabs

test "a browser with no GPU is told so" {
  expect open_tab("/").is_visible("This page needs a browser that has WebGPU.")
}

test "the page fits a phone" {
  tab = open_tab("/")
  tab.resize(390, 800)
  expect not tab.overflows_horizontally(css("html"))
  expect tab.bounding_box(css("canvas")).height > 300.0
}

test "at 1280 by 720 the whole of a sketch's label is in view" {
  set_time_limit(20m)
  tab = open_small_lab()
  twin = grow(tab, :net, 14)
  tab.set_gpu_drawing(false)
  tab.resize(1280, 720)
  tab.click("Dip the rod")
  _ = tap(tab, twin.bath.thickest_spot())
  wait(7s)
  expect tab.texts(css(".findings b")) == ["A rubbery lump"]

  (material, length) =
    (tab.bounding_box(css(".findings b")), tab.bounding_box(css(".findings span")))
  expect tab.bounding_box(css("h1")).y >= 0.0 and length.y + length.height <= 720.0
  expect not material.overlaps(length) and not tab.overflows_horizontally(css(".findings li"))
}

test "the example in README.md runs as it's shown" {
  set_time_limit(20m)
  tab = open_lab()
  start_with(tab, [])
  finish_trial(tab)
  expect status(tab) == "Trial 1 is recorded. See the results"

  tab.click("Dip the rod")
  _ = tap(tab, vec2(0, 38))
  wait(7s)
  expect tab.texts(css(".verdict h2, .verdict p"))
    == ["A fiber", "A chain of 104 beads is long enough to spin a thread."]

  start_with(tab, [(:starters, "80")])
  finish_trial(tab)
  tab.click("See the results")
  for number in [1, 2] { tab.click("Select {number}") }
  expect tab.texts(css(".comparison h3, .reason")) == ["A fair test", "It tests the starters."]
  expect rows(tab) == [
    "2, 850, 80, 0, 0, 50, 10, 30, 1, 54, 100%, 17.2, 46, A fiber",
    "1, 850, 7, 0, 0, 50, 10, 30, 1, 7, 69%, 85.0, 101, A fiber",
  ]
}
