// A click on a button can scroll the page or change its layout, so that the second half of a double
// click lands on something that the pupil never aimed at. Stet drops such a click on a button or a
// switch, but not on the tank or a slider.
import shading { vec2 }

// These allow for a slow double click, and for a finger that doesn't land twice on the same spot.
const most_milliseconds = 750.0
const most_pixels: F32 = 40

var last_press: PointerEvent? = none

// The page passes on every press that reaches it, since any may be a first half.
pub fn note(press: PointerEvent) { @last_press = press }

// The tank and the panel keep their own presses from reaching the page. Otherwise the second of two
// quick presses in the tank, or on a dial, would be dropped though the pupil meant it.
pub fn do_not_note(press: PointerEvent) { press.stop_propagation() }

// Returns false if the tank should ignore this press.
pub fn admit_to_tank(press: PointerEvent) -> Bool {
  do_not_note(press)
  is_stray = is_second_half(press)

  // Nor does a stray press give the tank the focus, which would give Space to the tool.
  if is_stray { press.prevent_default() }
  not is_stray
}

// A second half doesn't move a slider that's inside this. A finger needs its touch prevented too.
pub view SliderGuard(children: view(), ...div) {
  var is_stray = false

  <div
    ...
    on.pointerdown={
      @is_stray = is_second_half(event)
      if @is_stray { event.prevent_default() }
    }
    on.touchstart={if @is_stray { event.prevent_default() }}
  >
    children()
  </div>
}

fn is_second_half(event: PointerEvent) -> Bool {
  first = @last_press else return false
  moved = vec2(F32(event.client_x - first.client_x), F32(event.client_y - first.client_y))
  event.time_stamp - first.time_stamp <= most_milliseconds and moved.length() <= most_pixels
}
