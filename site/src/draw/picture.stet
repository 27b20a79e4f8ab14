// Draws the world, from the counter up.
import browser
import graphics
import shading
import ../kitchen/kitchen { Kitchen }
import ../kitchen/plate { Plate }
import ../rules/plane { tick_seconds }
import ../world { World }
import ./condiments
import ./haze
import ./ladling
import ./morsels { Morsels }
import ./sauce
import ./scene { Scene, camera_for, lamplight }
import ./scrapers
import ./spooning
import ./stall
import ./tableware

pub fn draw(canvas: HTMLCanvasElement, world: World) {
  frame = graphics.Frame.new(canvas)
  focus = world.focus().to_f32()
  camera = camera_for(F32(frame.width) / F32(frame.height), focus)
  scene = Scene {
    camera,
    pixel: camera.size.y / F32(frame.height),
    time: F32((F64(world.ticks) * tick_seconds).floor_mod(3600.0)),
    flame: F32(world.kitchen.flame.heat) / 100,
  }

  frame.render_to_screen(shading.black, (edit pass) => {
    pass.camera = camera
    stall.draw(edit pass, scene)
    tableware.draw(edit pass, scene)
    condiments.draw(edit pass, scene, world.kitchen.eggs_left, world.kitchen.ladle.servings_left)
    sauce.draw(edit pass, scene, world.kitchen.batch.puddles)
    food_on_griddle(world.kitchen, is_high: false).draw(edit pass, scene)
    haze.draw(edit pass, scene, world.vapor.puffs.filter(puff => puff.kind == :oil))
    scrapers.draw(edit pass, scene, world.kitchen.motions)
    food_on_griddle(world.kitchen, is_high: true).draw(edit pass, scene)
    ladling.draw(edit pass, scene, world.kitchen.ladle)
    spooning.draw(edit pass, scene, world.kitchen.spoon)
    if world.plate is some(plate) and focus.x > 0 { served_food(plate).draw(edit pass, scene) }
    haze.draw(edit pass, scene, world.vapor.puffs.filter(puff => puff.kind != :oil))
    pass.fill_with_alpha(:multiply, pixel => lamplight(pixel.position_2d() - focus).opaque())
  })
}

// The pieces that have been tossed above the scrapers, or else the rest.
fn food_on_griddle(kitchen: Kitchen, is_high: Bool = false) -> Morsels {
  var food = Morsels()
  bearings = kitchen.glue.bearings(kitchen.batch.pieces)
  for index in kitchen.pile.order {
    piece = kitchen.batch.pieces[index]
    if (piece.body.height() > 40.0) == is_high {
      food.add(piece, piece.body.placement(), bearings[index].to_f32())
    }
  }

  food
}

fn served_food(plate: Plate) -> Morsels {
  placements = plate.helpings.map(helping => helping.placement(plate.seconds))
  var food = Morsels()
  for k in List.filled_by(placements.size, k => k).sorted_by(k => placements[k].height) {
    food.add(plate.helpings[k].piece, placements[k])
  }

  food
}
