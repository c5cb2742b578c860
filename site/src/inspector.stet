// The selected pan's settings, and how it will fare.
import icons { Icon }
import ./arranging
import ./forms/dish_form { DishForm }
import ./hand
import ./plan
import ./rules/counter { Place, Placed }
import ./rules/outlook { Outlook }
import ./rules/sizes { Depth, PanSize, cells, portions_in }
import ./rules/well { Pan }
import ./words

pub view Inspector() {
  // The form outlasts the selection, which Rearrange or another tab may clear.
  var editing: Int? = none

  <section id="inspector" class="panel" tabindex="-1">
    if plan.selection is some(place) {
      if plan.findings.outlook_at(place) is some(outlook) {
        <PanSettings outlook={outlook}/>
        <p>
          <button class="link" on.click={@editing = outlook.placed.pan.dish.id}>
            "Edit this dish"
          </button>
        </p>
      } else {
        <header><h2>"{place.label()} · Blanking cover"</h2></header>
        <p>"A cover closes the part of a well that has no pan. Pick a dish to put here."</p>
      }
    } else {
      <Welcome/>
    }
    if @editing is not none { <DishForm id={@editing} on.close={@editing = none}/> }
  </section>
}

view Welcome() {
  <header><h2>"Set up the counter"</h2></header>
  <ol class="steps">
    <li><b>"Pick a dish,"</b> " and then its place. The well divides to make room."</li>
    <li>
      <b>"Select a pan"</b> " to change its size or depth, or drag it to swap it with another."
    </li>
    <li>
      <b>"Clear the flags."</b>
      " A red fan shows where a spoon can drip an allergen on its way to the plate."
    </li>
    <li><b>"Print the setup sheet"</b> " for the line."</li>
  </ol>
  <p class="muted">
    "The sample dishes' allergens and the holding times are only examples. Enter your own kitchen's before you rely on the flags."
  </p>
}

view PanSettings(outlook: Outlook) {
  placed = outlook.placed

  <header>
    <h2>"Pan {placed.place.label()}"</h2>
    <DishChoice placed={placed}/>
    <button class="ghost small" on.click={hand.pick_up(:pan(placed))}>
      <Icon name={icons.move}/>"Move"
    </button>
    <button class="ghost small" on.click={arranging.remove(placed.place)}>
      <Icon name={icons.x}/>"Remove"
    </button>
  </header>
  <div class="sizes" role="group" aria-label="Pan size">
    for size in PanSize.all { <SizeButton placed={placed} size={size}/> }
  </div>
  <div class="depths" role="group" aria-label="Depth">
    for depth in Depth.all { <DepthButton placed={placed} depth={depth}/> }
  </div>
  <Facts outlook={outlook}/>
}

view DishChoice(placed: Placed) {
  live dishes = plan.kitchen.menu(placed.pan.dish.heat)

  fn choose(id: Int) {
    dish = @dishes.first_where(it => it.id == id) else return
    arranging.replace_pan(placed.place, Pan { ..placed.pan, dish })
  }

  <select aria-label="Dish" value={placed.pan.dish.id} on.change={choose(value)}>
    for dish in @dishes { <option value={dish.id}>{dish.name}</option> }
  </select>
}

view SizeButton(placed: Placed, size: PanSize) {
  <button
    class="plain choice"
    aria-label="{size.label} pan"
    aria-pressed={placed.slot.size == size}
    on.click={arranging.resize(placed, size)}
  >
    <svg viewBox="0 0 {cells} {cells}" preserveAspectRatio="none" aria-hidden="true">
      <rect y={cells - size.rows} width={size.columns} height={size.rows}/>
    </svg>
    {size.mark}
  </button>
}

view DepthButton(placed: Placed, depth: Depth) {
  portions = portions_in(placed.slot.size, depth, placed.pan.dish.portion)

  <button
    class="plain choice"
    aria-label="{depth.label} deep"
    aria-pressed={placed.pan.depth == depth}
    on.click={arranging.replace_pan(placed.place, Pan { ..placed.pan, depth })}
  >
    <b>"{depth.label} deep"</b>
    <span>{words.portions(portions)}</span>
  </button>
}

view Facts(outlook: Outlook) {
  dish = outlook.placed.pan.dish
  (opening, capacity) = (outlook.loads[0].fill, outlook.filling.capacity)

  <dl>
    <dt>"Allergens"</dt>
    <dd>{words.allergen_list(dish.allergens)}</dd>
    <dt>"Spoon crosses"</dt>
    <dd>{crossings(outlook.placed.place)}</dd>
    <dt>"Serves"</dt>
    <dd>
      "{words.portions(outlook.served())} of {dish.portion} fl oz, from {outlook.loads.size.with_noun("pan", "pans")}"
    </dd>
    if opening < capacity {
      <dt>"Opens with"</dt>
      <dd>"{opening} of the {capacity} portions that it holds"</dd>
    }
    <dt>"Empties"</dt>
    <dd>{words.emptying(outlook)}</dd>
    <dt>"May stay out"</dt>
    <dd>{words.duration(outlook.limit)}</dd>
  </dl>
}

fn crossings(place: Place) -> Text {
  drips = plan.findings.drips.filter(drip => drip.from.place == place)
  if drips.is_empty() {
    "no other pan"
  } else {
    words.listed(drips.map(drip => words.pan_name(drip.over)))
  }
}
