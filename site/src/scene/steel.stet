// Draws the counter itself, and the pans and covers in it.
import ../rules/bars { Bar }
import ../rules/counter { Placed }
import ../rules/dish { Heat }
import ../rules/measures { Area, Point, well_length }
import ../rules/sizes { cells }
import ./camera { Camera, inset, well_area }
import ./food { Food }

const rim = 9

pub view Paints() {
  <defs>
    <linearGradient id="steel" x2="1" y2="0.25">
      <stop offset="0" stop-color="#9ba5ab"/>
      <stop offset="0.3" stop-color="#dde2e4"/>
      <stop offset="0.55" stop-color="#b4bcc1"/>
      <stop offset="0.8" stop-color="#e3e7e9"/>
      <stop offset="1" stop-color="#a0a9af"/>
    </linearGradient>
    <linearGradient id="pan-wall" x2="0" y2="1">
      <stop offset="0" stop-color="#aab3b8"/>
      <stop offset="1" stop-color="#5f696f"/>
    </linearGradient>
  </defs>
}

pub view Countertop(camera: Camera) {
  top = Area {
    left: -camera.overhang,
    right: camera.length + camera.overhang,
    front: -38,
    back: well_length + 50,
  }

  <path class="slide" d={camera.outline(Area { ..top, front: -250, back: top.front })}/>
  for y in [-80, -140, -200] {
    <path class="rail" d={camera.outline(Area { ..top, front: y - 6, back: y + 6 })}/>
  }
  <path class="rail" d={camera.outline(Area { ..top, front: -268, back: -248 })}/>
  <path class="edge" d={camera.outline(Area { ..top, front: top.front - 12, back: top.front })}/>
  <path class="top" d={camera.outline(top)}/>
}

pub view WellOpening(camera: Camera, well: Int, heat: Heat) {
  <path class="opening {heat.name}" d={camera.outline(inset(well_area(well), -7))}/>
}

pub view Cover(camera: Camera, area: Area) {
  <g class="cover">
    <path class="lip" d={camera.outline(inset(area, 5))}/>
    <path class="crease" d={camera.outline(inset(area, 20))}/>
  </g>
}

// The back wall shows more in a deeper pan. As a pan empties, its floor shows from the back. Even
// the last portion is wide enough to see, so that only an empty pan looks empty.
pub view FilledPan(camera: Camera, placed: Placed, percent_left: Int) {
  live mouth = inset(placed.area(), rim)
  live wall = placed.pan.depth.millimeters * (160 - percent_left) / 420
  live floor = @mouth.back - @mouth.front - @wall
  live bare = if percent_left == 0 { @floor } else { @floor * (100 - percent_left) / 110 }

  <g class="pan" data-place={placed.place.label()}>
    <Food camera={camera} area={@mouth} dish={placed.pan.dish}/>
    <path
      class="floor"
      style.color={placed.pan.dish.color.paint}
      d={camera.outline(Area { ..@mouth, front: @mouth.back - @wall - @bare })}
    />
    <path class="wall" d={camera.outline(Area { ..@mouth, front: @mouth.back - @wall })}/>
    <path class="inner-rim" d={camera.outline(inset(@mouth, 4))}/>
    <path class="rim" d={camera.outline(@mouth)}/>
  </g>
}

pub view SupportBar(camera: Camera, well: Int, bar: Bar) {
  <path class="bar" d={camera.outline(bar_area(well, bar))}/>
}

// A bar's ends lie on the counter, a little past the well.
pub fn bar_area(well: Int, bar: Bar) -> Area {
  span = inset(well_area(well), -14)
  match bar {
    :short(row) => Area {
      ..span,
      front: row * well_length / cells - 6,
      back: row * well_length / cells + 6,
    }
    :long => Area { ..span, left: span.middle().x - 5, right: span.middle().x + 5 }
  }
}
