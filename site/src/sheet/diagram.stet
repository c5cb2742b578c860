// The counter from above, in black and white, for whoever sets it up.
import ../plan
import ../rules/bars { Bar, bars_for }
import ../rules/counter { Place }
import ../rules/layout { Slot }
import ../rules/sizes { cells }
import ../rules/well { Well }
import ../words

pub view Diagram() {
  <figure id="diagram">
    <div class="wells" style.max-width="{14 * plan.counter.wells.size}rem">
      for index, well in plan.counter.wells key index { <WellDiagram index={index} well={well}/> }
    </div>
    <figcaption>"Students stand on this side. Thick lines are support bars."</figcaption>
  </figure>
}

view WellDiagram(index: Size, well: Well) {
  <div class="well">
    <h4 class={well.heat.name}>"{index + 1} · {well.heat.label}"</h4>
    <div class="cells">
      for number, slot in well.layout.slots key number {
        <Piece place={Place { well: index, slot: number }} slot={slot}/>
      }
      for bar in bars_for(well.layout) key bar { <BarLine bar={bar}/> }
    </div>
  </div>
}

// A grid's lines count from 1 at the top, which is the back of the well.
fn grid_line(row: Int) -> Int { cells + 1 - row }

view Piece(place: Place, slot: Slot) {
  found = plan.counter.pan_at(place)

  <div
    class="piece {slot.size.name}"
    class.cover={found is none}
    data-place={place.label()}
    style.grid-column-start={slot.column + 1}
    style.grid-column-end={slot.end_column() + 1}
    style.grid-row-start={grid_line(slot.end_row())}
    style.grid-row-end={grid_line(slot.row)}
  >
    if found is some(placed) {
      <b>"{place.label()} {placed.pan.dish.name}"</b>
      <span>{words.pan_kind(placed)}</span>
      if not placed.pan.dish.allergens.is_empty() {
        <i>{words.allergen_list(placed.pan.dish.allergens)}</i>
      }
    } else {
      <span>"{slot.size.mark} cover"</span>
    }
  </div>
}

view BarLine(bar: Bar) {
  match bar {
    :short(row) => <div class="short-bar" style.grid-row-start={grid_line(row)}></div>
    :long => <div class="long-bar"></div>
  }
}
