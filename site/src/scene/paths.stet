// Draws the way from a pan to its plate.
import ../plan
import ../rules/counter { Placed }
import ../rules/drips { Risk }
import ../rules/measures { Area, Point }
import ../rules/spoon { landing_line }
import ./camera { Camera, corners }

// A harmless path only shows for the selected pan, unless they've all been asked for.
pub view SpoonPaths(camera: Camera, shows_all: Bool) {
  for placed in plan.counter.pans() {
    risk = plan.findings.risk_from(placed.place)
    if shows_all or risk != :harmless or plan.selection == placed.place {
      <SpoonPath camera={camera} placed={placed} risk={risk}/>
    }
  }
}

view SpoonPath(camera: Camera, placed: Placed, risk: Risk) {
  area = placed.area()
  plate = plan.counter.plate.position(area)
  (start, end) = (camera.project(area.middle()), camera.project(plate))

  <g
    class="spoon-path {risk.name}"
    data-from={placed.place.label()}
    style.color={placed.pan.dish.color.paint}
  >
    <Plate camera={camera} middle={plate}/>
    <path class="fan" d="{camera.line(fan(area, plate))} Z {camera.outline(area)}"/>
    <path class="fan-edge" d="{camera.line(fan(area, plate))} Z"/>
    <path class="trace" d={camera.line([area.middle(), plate])}/>
    <g transform="translate({end.x} {end.y})">
      <g
        class="spoon"
        class.serving={plan.selection == placed.place}
        style.--from-x="{start.x - end.x}px"
        style.--from-y="{start.y - end.y}px"
      >
        <path class="handle" d="M12,10 L58,52"/>
        <ellipse class="bowl" rx="23" ry="17"/>
        <ellipse fill="currentColor" rx="16" ry="11" cy="-1"/>
      </g>
    </g>
  </g>
}

// The plate is as wide as the line that a spoon may land on.
view Plate(camera: Camera, middle: Point) {
  at = camera.project(middle)
  radius = camera.project(landing_line(middle).1).x - at.x

  <g class="plate" transform="translate({at.x} {at.y})">
    <ellipse class="shadow" rx={radius + 2.0} ry={0.74 * radius} cy="7"/>
    <ellipse class="china" rx={radius} ry={0.72 * radius}/>
    <ellipse class="dip" rx={0.7 * radius} ry={0.49 * radius} cy="2"/>
  </g>
}

// Returns the outline round a pan and the line across its plate.
fn fan(pan: Area, plate: Point) -> List<Point> {
  [front_left, back_left, back_right, front_right] = corners(pan)
  (left_end, right_end) = landing_line(plate)
  var points: List<Point> = [left_end]
  if pan.left < left_end.x { points.push(front_left) }
  points.extend([back_left, back_right])
  if pan.right > right_end.x { points.push(front_right) }
  points + [right_end]
}

test "a plate that reaches past a side of the pan hides that side's front corner" {
  pan = Area { left: 0, right: 100, front: 0, back: 20 }
  outline = fan(pan, Point { x: 300, y: -5 }).map(point => (point.x, point.y))
  expect outline == [(200, -5), (0, 0), (0, 20), (100, 20), (400, -5)]
  wider = fan(pan, Point { x: 50, y: -5 }).map(point => (point.x, point.y))
  expect wider == [(-50, -5), (0, 20), (100, 20), (150, -5)]
}
