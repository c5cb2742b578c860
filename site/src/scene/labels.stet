// The buttons that lie over the picture, one for each pan or cover.
import ../flags { FlagIcon }
import ../hand
import ../plan
import ../playback
import ../rules/counter { Place }
import ../rules/measures { slot_area }
import ../rules/outlook { Outlook }
import ../words
import ./camera { Camera }

pub view SlotButton(camera: Camera, place: Place) {
  slot = plan.counter.slot_at(place) else return
  area = slot_area(place.well, slot)
  frame = camera.frame(area)
  outlook = plan.findings.outlook_at(place)
  heat = plan.counter.wells[place.well].heat

  <button
    id="slot-{place.well}-{place.slot}"
    class="plain slot {slot.size.name}"
    class.open={hand.held?.food().heat == heat}
    class.closed={hand.held is some(thing) and thing.food().heat != heat}
    aria-label="{place.label()} {outlook?.placed.pan.dish.name else "Cover"}"
    aria-pressed={plan.selection == place}
    style.left="{frame.left}%"
    style.top="{frame.top}%"
    style.width="{frame.width}%"
    style.height="{frame.height}%"
    style.--lean="{camera.lean(area)}deg"
    on.pointerdown={
      if plan.counter.pan_at(place) is some(placed) { hand.press(:pan(placed), event.handle) }
    }
    on.click={if hand.held is none { plan.select(place) } else { hand.put_down(place) }}
  >
    if outlook is some(shown) {
      <Tag outlook={shown}/>
      <span class="marks">
        for kind in plan.findings.marks_at(place) { <FlagIcon kind={kind}/> }
      </span>
    } else {
      <span class="cover-tag">"{slot.size.mark} cover"</span>
    }
  </button>
}

view Tag(outlook: Outlook) {
  <span class="tag">
    <b>{outlook.placed.pan.dish.name}</b>
    <small>
      if playback.minute > 0 {
        "{outlook.left_at(playback.minute)} left"
      } else {
        {outlook.placed.place.label()}
        <span class="kind">" · {words.pan_kind(outlook.placed)}"</span>
      }
    </small>
  </span>
}
