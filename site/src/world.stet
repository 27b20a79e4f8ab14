// The whole stall. app.stet calls these methods.
import browser
import graphics
import random
import shading
import ./draw/morsels { Morsels, Placement }
import ./draw/scene { Scene }
import ./draw/stall
import ./kitchen/menu { Dish }
import ./rules/batch { Batch }
import ./rules/plane { tick_seconds }

pub type World { batch: Batch, time: F64 = 0.0 }

pub fn World.new() -> World {
  var rng = random.new(1)
  World { batch: Dish.egg.lay_out(edit rng) }
}

pub fn World.step(edit self) { @time += tick_seconds }

pub fn World.draw(self, canvas: HTMLCanvasElement) {
  frame = graphics.Frame.new(canvas)
  camera = scene.camera_for(F32(frame.width) / F32(frame.height))
  shown = Scene { camera, pixel: camera.size.y / F32(frame.height), time: F32(@time), flame: 1 }
  var food = Morsels()
  for piece in @batch.pieces {
    food.add(piece, Placement {
      at: piece.body.at,
      heading: piece.body.heading,
      facing: piece.body.facing(),
    })
  }

  frame.render_to_screen(shading.black, (edit pass) => {
    pass.camera = camera
    stall.draw(edit pass, shown)
    food.draw(edit pass, shown)
    pass.fill_with_alpha(:multiply, pixel => scene.lamplight(pixel.position_2d()).opaque())
  })
}
