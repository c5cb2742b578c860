// The counter from the student's side.
import ../hand
import ../plan
import ../playback
import ../rules/bars { bars_for }
import ../rules/counter { Place }
import ../rules/measures { slot_area }
import ../rules/well { Well }
import ./camera { Camera, height, inset, top, well_area }
import ./labels { SlotButton }
import ./paths { SpoonPaths }
import ./signs { WellSign }
import ./steel { Countertop, Cover, FilledPan, Paints, SupportBar, WellOpening }

pub view Scene(shows_all_paths: Bool) {
  live camera = Camera(plan.counter.wells.size, plan.counter.plate)

  <div class="scroller">
    <div id="scene" style.--shape={@camera.width() / height}>
      <svg
        viewBox="{-@camera.width() / 2.0} {top} {@camera.width()} {height}"
        role="img"
        aria-label="{plan.counter.name}, from the student's side"
      >
        <Paints/>
        <Countertop camera={@camera}/>
        for index, well in plan.counter.wells key index {
          <WellPicture camera={@camera} index={index} well={well}/>
        }
        <SpoonPaths camera={@camera} shows_all={shows_all_paths}/>
        <Targets camera={@camera}/>
      </svg>
      for index, well in plan.counter.wells key index {
        <WellSign camera={@camera} index={index} well={well}/>
      }
      for place in plan.counter.places() key place { <SlotButton camera={@camera} place={place}/> }
    </div>
  </div>
}

view WellPicture(camera: Camera, index: Size, well: Well) {
  <WellOpening camera={camera} well={index} heat={well.heat}/>
  for number, slot in well.layout.slots key number {
    if plan.findings.outlook_at(Place { well: index, slot: number }) is some(outlook) {
      <FilledPan
        camera={camera}
        placed={outlook.placed}
        percent_left={(100 * outlook.left_at(playback.minute)).ceil_div(outlook.filling.capacity)}
      />
    } else {
      <Cover camera={camera} area={slot_area(index, slot)}/>
    }
  }
  for bar in bars_for(well.layout) key bar { <SupportBar camera={camera} well={index} bar={bar}/> }
}

// Rings the place that's selected or dragged over, and dims the wells that can't take what's held.
view Targets(camera: Camera) {
  for index, well in plan.counter.wells key index {
    if hand.held is some(thing) and thing.food().heat != well.heat {
      <path class="dimmed" d={camera.outline(inset(well_area(index), -10))}/>
    }
  }

  ringed = if hand.is_dragging { hand.aim } else { plan.selection }

  if ringed is some(place) and plan.counter.slot_at(place) is some(slot) {
    <path class="ring" d={camera.outline(inset(slot_area(place.well, slot), 8))}/>
  }
}
