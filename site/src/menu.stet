// The kitchen's dishes, to put on the counter.
import icons { Icon }
import widgets/menus
import ./arranging
import ./forms/dish_form { DishForm }
import ./hand
import ./plan
import ./rules/dish { Dish, Heat }
import ./words

pub view Menu() {
  <section id="menu" class="panel">
    <header><h2>"Dishes"</h2><MenuTools/></header>
    for heat in Heat.all {
      <h3 class={heat.name}>{heat.label}</h3>
      <ul aria-label="{heat.label} dishes">
        for dish in plan.kitchen.menu(heat) { <li><DishButton dish={dish}/></li> }
      </ul>
    }
  </section>
}

view MenuTools() {
  var is_adding = false
  var editing: Int? = none

  <menus.Menu class="ghost small">
    view label() { <Icon name={icons.pencil}/>"Edit a dish" }
    for dish in Heat.all.flat_map(heat => plan.kitchen.menu(heat)) {
      <menus.MenuItem on.click={@editing = dish.id}>
        <Swatch dish={dish}/>{dish.name}
      </menus.MenuItem>
    }
  </menus.Menu>
  <button class="ghost small" on.click={@is_adding = true}>
    <Icon name={icons.plus}/>"New dish"
  </button>
  if @is_adding or @editing is not none {
    <DishForm id={@editing} on.close={(@is_adding, @editing) = (false, none)}/>
  }
}

view DishButton(dish: Dish) {
  <button
    class="plain dish"
    aria-label="Add {dish.name}"
    aria-pressed={hand.held == :dish(dish)}
    data-tip="Allergens: {words.allergen_list(dish.allergens)}"
    on.pointerdown={hand.press(:dish(dish), event.handle)}
    on.click={choose(dish)}
  >
    <Swatch dish={dish}/>
    {dish.name}
  </button>
}

// A selected cover is already a place for the dish.
fn choose(dish: Dish) {
  if hand.held == :dish(dish) {
    hand.let_go()
  } else if plan.selection is some(place) and plan.counter.pan_at(place) is none {
    arranging.add_dish(place, dish)
  } else {
    hand.pick_up(:dish(dish))
  }
}

pub view Swatch(dish: Dish) {
  <span class="swatch" style.background-color={dish.color.paint}></span>
}

// Follows the pointer during a drag.
pub view DraggedDish() {
  if hand.is_dragging and hand.held is some(thing) {
    <div class="dish dragged" style.left="{hand.pointer.x}px" style.top="{hand.pointer.y}px">
      <Swatch dish={thing.food()}/>
      {thing.food().name}
    </div>
  }
}
