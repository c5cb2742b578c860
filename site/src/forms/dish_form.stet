// The dialog for adding a dish or changing one.
import unicode
import widgets/dialog
import ../history
import ../plan
import ../rules/dish { Allergen, Color, Diet, Dish, Heat, Texture }
import ../rules/names { name_key }
import ../words
import ./restart { RestartNotice, restarts }

// `id` is none for a new dish.
pub view DishForm(id: Int?, on.close) {
  live original: Dish? = copy plan.kitchen.dishes.first_where(dish => dish.id == id)
  live restarted = restarts(@original)

  <DishDialog
    key={@restarted.count}
    original={@original}
    restart_count={@restarted.count}
    on.close={on.close()}
  />
}

view DishDialog(original: Dish?, restart_count: Int, on.close) {
  var draft = original else Dish { id: -1, name: "New dish", heat: :hot }
  var name: Text = original?.name else ""
  var problem: Text? = none
  live served_on = plan.kitchen.counters_serving(@draft.id)
  live keeps_heat = @draft.heat == original?.heat

  fn save() {
    // Another tab may have put the dish on a counter since its heat was switched here.
    if not @keeps_heat and not @served_on.is_empty() {
      @problem =
        "This is now on {words.listed(@served_on)}, so it can't be made {@draft.heat.name}."
      return
    }

    trimmed: Text = unicode.trim(@name)
    @problem = problem_with(trimmed, @draft.id)
    if @problem is not none { return }
    dish = Dish { ..@draft, id: original?.id else plan.kitchen.unused_id(), name: trimmed }
    if history.change_kitchen(kitchen => kitchen.save_dish(dish)) { on.close() }
  }

  fn delete() {
    if history.change_kitchen(kitchen => kitchen.delete_dish(@draft.id)) { on.close() }
  }

  <dialog.AlertDialog aria-labelledby="dish-title" on.close={on.close()}>
    <form on.submit={save()}>
      <h2 id="dish-title">
        if original is some(dish) { "Edit {dish.name}" } else { "Add a dish" }
      </h2>
      <RestartNotice count={restart_count}/>
      <label>"Name" <input autofocus value={edit @name}/></label>
      <Allergens allergens={edit @draft.allergens}/>
      <Details dish={edit @draft} is_heat_fixed={@keeps_heat and not @served_on.is_empty()}/>
      if not @served_on.is_empty() {
        <small class="muted">
          "To delete this or switch it between hot and cold, first take it off {words.listed(@served_on)}."
        </small>
      }
      if @problem is some(text) { <p class="alert danger" role="alert">{text}</p> }
      <footer>
        if original is not none {
          <button
            type="button"
            class="ghost danger"
            disabled={not @served_on.is_empty()}
            on.click={delete()}
          >
            "Delete dish"
          </button>
        }
        <button type="button" on.click={on.close()}>"Cancel"</button>
        <button class="primary">"Save"</button>
      </footer>
    </form>
  </dialog.AlertDialog>
}

// Two dishes with one name could have different allergens, and nobody could tell which was which.
fn problem_with(name: Str, id: Int) -> Text? {
  key = name_key(name)
  if key.is_empty() { return "Give the dish a name." }
  twin = try plan.kitchen.dishes.first_where(dish => dish.id != id and name_key(dish.name) == key)
  "There's already a dish called {twin.name}."
}

view Allergens(edit allergens: List<Allergen>) {
  fn set(changed: Allergen, is_listed: Bool) {
    @allergens =
      Allergen.all.filter(it => if it == changed { is_listed } else { @allergens.has(it) })
  }

  <fieldset>
    <legend>"Allergens"</legend>
    <div class="ticks">
      for allergen in Allergen.all {
        <label>
          <input
            type="checkbox"
            checked={@allergens.has(allergen)}
            on.change={set(allergen, checked)}
          />
          {allergen.label}
        </label>
      }
    </div>
  </fieldset>
}

view Details(edit dish: Dish, is_heat_fixed: Bool) {
  <div class="fields">
    <label>
      "Served"
      <select disabled={is_heat_fixed} value={edit @dish.heat}>
        for heat in Heat.all { <option value={heat.name}>{heat.label}</option> }
      </select>
    </label>
    <label>
      "Diet"
      <select value={edit @dish.diet}>
        for diet in Diet.all { <option value={diet.name}>{diet.label}</option> }
      </select>
    </label>
    <label>
      "Portion (fl oz)" <input inputmode="numeric" required value={edit @dish.portion}/>
    </label>
    <label>
      "Students who take it (%)" <input inputmode="numeric" required value={edit @dish.popularity}/>
    </label>
    <label>
      "Minutes to make"
      <input inputmode="numeric" placeholder="Not set" value={edit @dish.minutes_to_make}/>
    </label>
    <label>
      "Largest batch (portions)"
      <input inputmode="numeric" placeholder="No limit" value={edit @dish.largest_batch}/>
    </label>
    <label>
      "Color"
      <select value={edit @dish.color}>
        for color in Color.all { <option value={color.name}>{color.name}</option> }
      </select>
    </label>
    <label>
      "Looks like"
      <select value={edit @dish.texture}>
        for texture in Texture.all { <option value={texture.name}>{texture.name}</option> }
      </select>
    </label>
  </div>
  <label>
    "Shorter holding time (minutes)"
    <input
      inputmode="numeric"
      placeholder="Leave blank to use the kitchen's"
      value={edit @dish.own_limit}
    />
  </label>
}
