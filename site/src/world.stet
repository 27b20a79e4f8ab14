// The whole stall. app.stet calls these methods.
import browser
import graphics
import shading
import ./draw/scene { Scene }
import ./draw/stall
import ./rules/plane { tick_seconds }

pub type World { time: F64 = 0.0 }

pub fn World.new() -> World { World {} }

pub fn World.step(edit self) { @time += tick_seconds }

pub fn World.draw(self, canvas: HTMLCanvasElement) {
  frame = graphics.Frame.new(canvas)
  camera = scene.camera_for(F32(frame.width) / F32(frame.height))
  shown = Scene { camera, pixel: camera.size.y / F32(frame.height), time: F32(@time), flame: 1 }
  frame.render_to_screen(shading.black, (edit pass) => {
    pass.camera = camera
    stall.draw(edit pass, shown)
    pass.fill_with_alpha(:multiply, pixel => scene.lamplight(pixel.position_2d()).opaque())
  })
}
