// The canvas. It steps the world 60 times a second, and draws it on each frame.
import browser
import gpu
import graphics
import page
import shading { Vec2, vec2 }
import ../art/scene
import ../inputs
import ../lab
import ../motion
import ./caption { Caption }
import ./double_click
import ./findings { Verdict }
import ./trial_status { TrialStatus }

const step_seconds = F64(motion.step_seconds)

var screen: HTMLCanvasElement? = none
var has_gpu: Bool? = none

// A browser may take its GPU away, as after a long sleep, and then have none for a while.
task find_gpu {
  loop {
    @has_gpu = await gpu.start()
    if @has_gpu == true {
      await gpu.lost()
      @has_gpu = none
    }

    await sleep(2s)
  }
}

task play {
  run while @has_gpu == true and @screen is some(canvas)

  var last_frame = await Window.next_frame(), unspent = step_seconds / 4.0
  loop {
    now = await Window.next_frame()

    // Steps are all the same length. A hidden tab gets no frames, so the gap is limited.
    unspent = min(unspent + (now - last_frame) / 1000.0, 4.25 * step_seconds)
    last_frame = now
    while unspent >= step_seconds {
      lab.step()
      inputs.follow_camera()
      unspent -= step_seconds
    }

    inputs.keep_ring_in_view(aspect())
    graphics.resize_to_display(canvas)
    scene.draw(lab.world, canvas)
  }
}

// The picture's width over its height.
fn aspect() -> F32 {
  box = page.rect("#stage") else panic("the stage is always on the page")
  F32(max(box.width, 1.0) / max(box.height, 1.0))
}

fn pointer_of(event: PointerEvent) -> inputs.Pointer {
  size = vec2(F32(event.width), F32(event.height)).max(vec2(1, 1))
  inputs.Pointer {
    input: :pointer(event.id),
    uv: vec2(F32(event.x), F32(event.y)) / size,
    aspect: size.x / size.y,
  }
}

fn pointer_down(event: PointerEvent) {
  if not double_click.admit_to_tank(event) or event.button != 0 { return }
  inputs.point(pointer_of(event))
  inputs.press(:pointer(event.id))
}

table arrow(key: Str) -> Vec2? {
  "ArrowLeft"  => vec2(-1, 0)
  "ArrowRight" => vec2(1, 0)
  "ArrowUp"    => vec2(0, -1)
  "ArrowDown"  => vec2(0, 1)
  else         => none
}

// An arrow moves the tool by about one bead, and Space or Enter is the mouse's button.
fn key_down(event: KeyEvent) {
  if event.ctrl or event.alt or event.meta { return }
  if arrow(event.key) is some(way) {
    event.prevent_default()
    inputs.move_by_keys(way * (if event.shift { 8 } else { 2 }), aspect())
  } else if event.key is " " | "Enter" {
    event.prevent_default()
    if event.repeat { return }
    inputs.point_by_keys(aspect())
    inputs.press(:keys)
  }
}

fn key_up(event: KeyEvent) {
  if event.key is " " | "Enter" { inputs.release(:keys) }

  // Someone who has tabbed to the tank needs to see where the tool is.
  if event.key == "Tab" { inputs.point_by_keys(aspect()) }
}

pub view Stage() {
  <div id="stage" class="stage">
    <canvas
      class.faded={lab.is_changing_bath}
      role="application"
      tabindex="0"
      aria-describedby="keys"
      aria-label="A glass tank, in which two-handed beads link into chains, loops and nets."
      on.mount={@screen = element}
      on.pointerdown={pointer_down(event)}
      on.pointermove={inputs.point(pointer_of(event))}
      on.pointerup={inputs.release(:pointer(event.id))}
      on.pointercancel={inputs.release(:pointer(event.id))}
      on.pointerleave={inputs.leave(:pointer(event.id))}
      on.keydown={key_down(event)}
      on.keyup={key_up(event)}
      on.blur={inputs.release(:keys)}
    ></canvas>
    <p id="keys" class="keys">
      "The arrow keys move the tool, faster with Shift. Press or hold Space to use it."
    </p>
    // A trial's status takes the caption's place, whose advice would have a pupil disturb it.
    if lab.world.trial is none and lab.just_recorded is none { <Caption/> }
    <TrialStatus/>
    <Verdict/>
    if @has_gpu == false {
      <p class="alert">"This page needs a browser that has WebGPU."</p>
    }
  </div>
}
