// Draws the world.
import browser
import gpu
import graphics { Frame, RenderPass }
import shading { Vec2, black }
import ../camera
import ../world { World }
import ./bubbles
import ./cursor
import ./film { Film }
import ./glass_rod
import ./glow { Glow }
import ./ink { Viewpoint }
import ./lens { Lens }
import ./room { Room }
import ./sprites { Sprites }

pub fn draw(world: World, canvas: HTMLCanvasElement) {
  var frame = Frame.new(canvas)
  scene = Scene(world, edit frame)
  var lens: Lens? = none
  if world.tool == :lens and world.pointer is some(at) {
    lens = Lens(at, edit frame, (edit pass, closer) => scene.paint(edit pass, closer))
  }

  shown = camera.framing(F32(frame.width) / F32(frame.height), world.camera_rise)
  viewpoint = Viewpoint { camera: shown, pixel_size: shown.size.y / F32(frame.height) }
  frame.render_to_screen(black, (edit pass) => {
    scene.paint(edit pass, viewpoint)
    if lens is some(held) {
      held.draw(edit pass, viewpoint)
    } else if world.pointer is some(at) and (world.tool != :rod or world.rod is none) {
      cursor.draw(edit pass, world.tool, at, viewpoint)
    }
  })
}

// The world as the GPU needs it. It's sent once, and painted twice if the lens is out.
type Scene { room: Room, glow: Glow, film: Film?, sprites: Sprites, rod_tip: Vec2? }

fn Scene.new(world: World, edit frame: Frame) -> Scene {
  Scene {
    room: Room {
      time: world.bath.time,
      warmth: world.bath.conditions.warmth.fraction,
      wave_levels: gpu.Buffer.of(world.waves.levels),
    },
    glow: Glow(world.bath, world.dyes),
    film: Film.of(world, edit frame),
    sprites: Sprites(world.bath, world.dyes),
    rod_tip: world.rod?.tip,
  }
}

// Paints from the back to the front.
fn Scene.paint(self, edit pass: RenderPass, viewpoint: Viewpoint) {
  pass.camera = viewpoint.camera
  pass.fill(pixel => @room.color_at(pixel.position_2d(), viewpoint))
  bubbles.draw(edit pass, @room.time, @room.warmth, viewpoint)
  @glow.draw(edit pass)
  if @film is some(film) { film.draw(edit pass, viewpoint) }
  @sprites.draw(edit pass, viewpoint)
  if @rod_tip is some(tip) { glass_rod.draw(edit pass, tip, viewpoint) }
}
