// A click on a button can scroll the page or change its layout, so that the second half of a double
// click lands on something that the pupil never aimed at. Stet drops such a click on a button or a
// switch, but not on the tank or a slider.
import shading { vec2 }

// These allow for a slow double click, and for a finger that doesn't land twice on the same spot.
const most_milliseconds = 750.0
const most_pixels: F32 = 40

// The tank and the panel keep their own presses from coming here, so a double click works in them.
var last_press: PointerEvent? = none

pub fn note(press: PointerEvent) { @last_press = press }

pub fn is_second_half(event: PointerEvent) -> Bool {
  first = @last_press else return false
  moved = vec2(F32(event.client_x - first.client_x), F32(event.client_y - first.client_y))
  event.time_stamp - first.time_stamp <= most_milliseconds and moved.length() <= most_pixels
}
