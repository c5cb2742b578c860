// Draws food as a scatter of short strokes, whose length, bend and thickness make its texture.
import random
import ../rules/dish { Dish, Texture }
import ../rules/measures { Area, Point }
import ./camera { Camera, inset }

// Strokes in one layer run together, so there are several thin layers.
const layers = 9

// `room` is the area for each stroke of one layer, in square millimeters.
data Stroke { length: F64, bend: F64, thickness: Int, room: Int }

table stroke_for(texture: Texture) -> Stroke {
  :chunks  => Stroke { length: 7.0, bend: 0.0, thickness: 19, room: 3700 }
  :grains  => Stroke { length: 7.0, bend: 0.0, thickness: 4, room: 400 }
  :beans   => Stroke { length: 2.0, bend: 0.0, thickness: 21, room: 3000 }
  :noodles => Stroke { length: 24.0, bend: 0.8, thickness: 8, room: 2100 }
  :leaves  => Stroke { length: 20.0, bend: 0.7, thickness: 15, room: 4200 }
  :sticks  => Stroke { length: 36.0, bend: 0.0, thickness: 11, room: 3500 }
  :sauce   => Stroke { length: 44.0, bend: 0.3, thickness: 4, room: 17500 }
}

pub view Food(camera: Camera, area: Area, dish: Dish) {
  stroke = stroke_for(dish.texture)

  <g
    class="food {dish.texture.name}"
    style.color={dish.color.paint}
    stroke-width={stroke.thickness}
  >
    <path class="base" d={camera.outline(area)}/>
    for layer in 0..layers {
      strokes = scatter(camera, area, stroke, u64.wrap(dish.id *% layers +% layer))
      <path class="shadow" stroke-width={stroke.thickness + 2} d={strokes}/>
      <path class="shade-{layer % 3}" d={strokes}/>
    }
  </g>
}

// The seed makes a dish look the same each time that it's drawn.
fn scatter(camera: Camera, area: Area, stroke: Stroke, seed: u64) -> Text {
  inner =
    inset(area, (stroke.length.to_int_clamped(0, 50) + stroke.thickness) / 2 + stroke.thickness / 5)
  var dice = random.new(seed), path = ""
  for _ in 0..(area.right - area.left) * (area.back - area.front) / stroke.room {
    x = inner.left + dice.below(inner.right - inner.left)
    y = inner.front + dice.below(inner.back - inner.front)
    middle = camera.project(Point { x, y })
    angle = dice.float() * 6.283
    (across, down) = (angle.cos() * stroke.length, angle.sin() * stroke.length * 0.6)
    path.add("M{pair(middle.x - across / 2.0, middle.y - down / 2.0)}")
    path.add("q{pair(across / 2.0 - down * stroke.bend, down / 2.0 + across * stroke.bend * 0.6)}")
    path.add(" {pair(across, down)}")
  }

  path
}

fn pair(x: F64, y: F64) -> Text { "{x.round()},{y.round()}" }
