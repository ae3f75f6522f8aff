// Draws the world, from the back to the front.
import browser
import gpu
import graphics { Frame }
import shading { black }
import ../camera
import ../world { World }
import ./bubbles
import ./cursor
import ./figures { Figures }
import ./film { Film }
import ./glass_rod
import ./glow { Glow }
import ./ink { Viewpoint }
import ./room { Room }

pub fn draw(world: World, canvas: HTMLCanvasElement) {
  var frame = Frame.new(canvas)
  film = Film.of(world, edit frame)
  shown = camera.framing(F32(frame.width) / F32(frame.height), world.camera_rise)
  viewpoint = Viewpoint { camera: shown, pixel_size: shown.size.y / F32(frame.height) }
  room = Room {
    time: world.bath.time,
    warmth: world.bath.conditions.warmth,
    wave_levels: gpu.Buffer.of(world.waves.levels),
  }

  frame.render_to_screen(black, (edit pass) => {
    pass.camera = shown
    pass.fill(pixel => room.color_at(pixel.position_2d(), viewpoint))
    bubbles.draw(edit pass, room.time, room.warmth, viewpoint)
    Glow(world.bath, world.dyes).draw(edit pass)
    if film is some(wet) { wet.draw(edit pass, viewpoint) }
    Figures(world.bath, world.dyes).draw(edit pass, viewpoint)
    if world.rod is some(rod) { glass_rod.draw(edit pass, rod.tip, viewpoint) }
    if world.pointer is some(at) and (world.tool != :rod or world.rod is none) {
      cursor.draw(edit pass, world.tool, at, viewpoint)
    }
  })
}
