// A view of the griddle, for the tests of other modules. Its pixels are a tenth of a millimeter
// wide, so that edges are sharp.
pub fn sample_scene(aspect: F32 = 1, time: F32 = 0, flame: F32 = 1) -> Scene {
  Scene { camera: camera_for(aspect, Vec2.zero()), pixel: 0.1, time, flame }
}
