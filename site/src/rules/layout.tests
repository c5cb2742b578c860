import json

fn has_layout(wanted: [PanSize]) -> Bool {
  layouts.any(layout => layout.slots.map(slot => slot.size) == wanted)
}

// By hand: 1 full pan, 27 with three rows, 4 with two equal rows, 6 with a two-thirds pan, and 7
// more that are split down the middle.
expect layouts.size == 45
expect has_layout([:half, :quarter, :quarter])
expect has_layout([:half_long, :sixth, :sixth, :sixth])
expect not has_layout([:half, :third, :sixth])  // Their areas add up, but their shapes don't.

test "a saved layout with a gap, an overlap or an overhang isn't read" {
  front = `{"size":"half","column":0,"row":0}`
  back = `{"size":"half","column":0,"row":3}`
  too_long = `{"size":"two_thirds","column":0,"row":3}`
  expect json.try_decode<Layout>("\{\"slots\":[{front},{back}]}") is not none
  for slots in ["{front}", "{front},{back},{back}", "{front},{too_long}"] {
    expect json.try_decode<Layout>("\{\"slots\":[{slots}]}") is none
  }
}
