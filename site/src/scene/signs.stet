// The sign behind each well, which opens a menu of changes to that well.
import icons { Icon }
import widgets/menus
import ../history
import ../plan
import ../rules/dish { Heat }
import ../rules/measures { Area }
import ../rules/well { Well }
import ./camera { Camera, well_area }

pub view WellSign(camera: Camera, index: Size, well: Well) {
  area = well_area(index)
  frame = camera.frame(Area { ..area, front: area.back + 60, back: area.back + 150 })
  other = if well.heat == :hot { Heat.cold } else { Heat.hot }

  <div
    class="sign {well.heat.name}"
    style.left="{frame.left}%"
    style.top="{frame.top}%"
    style.width="{frame.width}%"
    style.height="{frame.height}%"
  >
    <menus.Menu class="plain plaque" aria-label="Well {index + 1}, {well.heat.name}">
      view label() {
        if well.heat == :hot { <Icon name={icons.flame}/> } else { <Icon name={icons.snowflake}/> }
        "{index + 1} · {well.heat.label}"
        <Icon name={icons.chevron_down}/>
      }
      <menus.MenuItem
        disabled={well.is_empty()}
        on.click={change(wells => wells[index] = Well.covered(well.heat))}
      >
        "Take out its pans"
      </menus.MenuItem>
      <menus.MenuItem on.click={change(wells => wells[index] = Well.covered(other))}>
        if well.is_empty() { "Make it {other.name}" } else { "Empty it and make it {other.name}" }
      </menus.MenuItem>
      <menus.MenuItem on.click={change(wells => wells.insert(index + 1, Well.covered(well.heat)))}>
        "Add a well to its right"
      </menus.MenuItem>
      <menus.MenuItem
        disabled={plan.counter.wells.size == 1}
        on.click={change(wells => _ = wells.remove(index))}
      >
        "Remove this well"
      </menus.MenuItem>
    </menus.Menu>
  </div>
}

fn change(change_wells: fn(edit List<Well>)) {
  if history.change_counter(counter => change_wells(edit counter.wells)) { plan.select(none) }
}
