// The canvas. It steps the world 60 times a second, and draws it on each frame.
import browser
import gpu
import graphics
import shading { vec2 }
import ../art/scene
import ../lab
import ../motion
import ./caption { Caption }
import ./findings { Verdict }

const step_seconds = F64(motion.step_seconds)

var screen: HTMLCanvasElement? = none
var has_gpu: Bool? = none

// A browser may take its GPU away, as after a long sleep, and then have none for a while.
task find_gpu {
  loop {
    @has_gpu = await gpu.start()
    if @has_gpu == true {
      await gpu.lost()
      @has_gpu = none
    }

    await sleep(2s)
  }
}

task play {
  run while @has_gpu == true and @screen is some(canvas)

  var last_frame = await Window.next_frame(), unspent = step_seconds / 4.0
  loop {
    now = await Window.next_frame()

    // Steps are all the same length. A hidden tab gets no frames, so the gap is limited.
    unspent = min(unspent + (now - last_frame) / 1000.0, 4.25 * step_seconds)
    last_frame = now
    while unspent >= step_seconds {
      lab.step()
      unspent -= step_seconds
    }

    graphics.resize_to_display(canvas)
    scene.draw(lab.world, canvas)
  }
}

fn pointer_of(event: PointerEvent) -> lab.Pointer {
  size = vec2(F32(event.width), F32(event.height)).max(vec2(1, 1))
  lab.Pointer { id: event.id, uv: vec2(F32(event.x), F32(event.y)) / size, aspect: size.x / size.y }
}

pub view Stage() {
  <div class="stage">
    <canvas
      class.faded={lab.is_changing_bath}
      role="img"
      aria-label="A glass tank, in which two-handed beads link into chains, loops and nets."
      on.mount={@screen = element}
      on.pointerdown={if event.button == 0 { lab.press(pointer_of(event)) }}
      on.pointermove={lab.point(pointer_of(event))}
      on.pointerup={lab.release(event.id)}
      on.pointercancel={lab.release(event.id)}
      on.pointerleave={lab.leave(event.id)}
    ></canvas>
    <Caption/>
    <Verdict/>
    if @has_gpu == false {
      <p class="alert">"This page needs a browser that has WebGPU."</p>
    }
  </div>
}
