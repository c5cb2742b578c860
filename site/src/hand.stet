// The dish or the pan that's on its way to a place, whether by a drag or by two clicks.
import page
import extra/sortable/dragging
import ./arranging
import ./plan
import ./rules/counter { Place, Placed }
import ./rules/dish { Dish }
import ./rules/measures { slot_area }
import ./scene/camera { Camera }
import ./scene/sight { Sight }

pub type Thing = dish(Dish) | pan(Placed)

pub fn Thing.food(self) -> Dish {
  match self {
    :dish(dish) => dish
    :pan(placed) => placed.pan.dish
  }
}

pub var held: Thing? = none

// The place that a drag is over.
pub var aim: Place? = none

live drag = dragging.drag<Thing>(
  on.lift: @held = value,
  on.follow: @aim = place_under_pointer(),
  on.drop: end_drag(),
  on.cancel: let_go(),
)

pub live is_dragging = @drag.is_lifted
pub live pointer = @drag.pointer

// What's held is a copy, which any change would leave out of date.
task let_go_at_a_change {
  restart on plan.kitchen, plan.counter_index

  @drag.stop()
  let_go()
}

// The window, the counter or a notice can move while the pointer is still.
task keep_aim {
  run while @is_dragging

  loop {
    _ = await Window.next_frame()
    @aim = place_under_pointer()
  }
}

pub fn pick_up(take thing: Thing) {
  heat = thing.food().heat
  @held = thing

  // The focus goes to the counter, so that the keyboard can choose a place too.
  if plan.counter.wells.find_where(well => well.heat == heat) is some(well) {
    Window.focus("slot-{well}-0")
  }

  Window.scroll_into_view("stage")
}

pub fn press(thing: Thing, handle: EventHandle) { @drag.begin(thing, handle) }

pub fn let_go() { (@held, @aim) = (none, none) }

pub fn put_down(place: Place) {
  match copy @held {
    some(:dish(dish)) => arranging.add_dish(place, dish)
    some(:pan(placed)) => arranging.move(placed, place)
    none => {}
  }

  let_go()
}

fn end_drag() {
  if place_under_pointer() is some(place) { put_down(place) } else { let_go() }
}

fn place_under_pointer() -> Place? {
  if not Sight.measure().shows(@pointer) { return none }
  box = try page.rect("#scene")
  camera = Camera(plan.counter.wells.size, plan.counter.plate)
  point = try camera.point_at((@pointer.x - box.x) / box.width, (@pointer.y - box.y) / box.height)
  plan.counter.places().first_where(place => {
    plan.counter.slot_at(place) is some(slot) and slot_area(place.well, slot).has(point)
  })
}
