import ../rules/samples { roti_at }
import ./scene { sample_scene }

test "a tasted piece waits for the spoon, rides in its bowl, and leaves the view of any window" {
  (aspect, x, y) = (each(F32(0.45), 1, 2.2), each(-270.0, 0.0, 270.0), each(-180.0, 180.0))
  scene = sample_scene(aspect: aspect)
  piece = roti_at(2600, x, y)
  [coming, under, lifted, gone] = [0.0, 0.3, 0.9, gone_seconds].map(
    seconds => placements(scene, Spoonful { piece, seconds })
  ) else panic("a moment is missing")

  expect coming.1 == piece.body.placement() and under.1 == coming.1
  expect lifted.1.at == vec(x, y) and lifted.1.height > 50.0
  for (of_spoon, of_piece) in [under, lifted, gone] {
    expect (of_spoon.at - of_piece.at).length() < 0.01 and of_spoon.height == of_piece.height
  }

  for (of_spoon, _) in [coming, gone] {
    for layer in layers(of_spoon) {
      expect layer.at.y - bowl.x * layer.size > scene.camera.size.y / 2
    }
  }
}
