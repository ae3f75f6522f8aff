// The page as a whole. Each view's tests are beside it, and art/picture.tests has the drawing.
import test_tabs { css, open_tab, wait }
import ./page_helpers { tap }
import ./picture_helpers { grow, open_small_lab }

with test_tabs

test "a browser with no GPU is told so" {
  expect open_tab("/").is_visible("This page needs a browser that has WebGPU.")
}

test "the page fits a phone" {
  tab = open_tab("/")
  tab.resize(390, 800)
  expect not tab.overflows_horizontally(css("html"))
  expect tab.bounding_box(css("canvas")).height > 300.0
}

test "at 1280 by 720 the whole of a sketch's label is in view" {
  set_time_limit(20m)
  tab = open_small_lab()
  twin = grow(tab, :net, 14)
  tab.set_gpu_drawing(false)
  tab.resize(1280, 720)
  tab.click("Dip the rod")
  _ = tap(tab, twin.bath.thickest_spot())
  wait(7s)
  expect tab.texts(css(".findings b")) == ["A rubbery lump"]

  (material, length) =
    (tab.bounding_box(css(".findings b")), tab.bounding_box(css(".findings span")))
  expect tab.bounding_box(css("h1")).y >= 0.0 and length.y + length.height <= 720.0
  expect not material.overlaps(length) and not tab.overflows_horizontally(css(".findings li"))
}
