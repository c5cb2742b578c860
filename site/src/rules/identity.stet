// Counters may share a name, and another tab can move them along the list, so each has an id.
import crc
import json
import ./counter { Counter }

pub spec fn has_own_ids(counters: [Counter]) -> Bool {
  every later in 0..counters.size {
    not counters[later].id.is_empty()
      and every earlier in 0..later { counters[earlier].id != counters[later].id }
  }
}

// Gives an id to each counter that hasn't one of its own, as in an older save or copy.
pub fn identified(counters: [Counter]) -> List<Counter> {
  claim has_own_ids(result) and result.size == counters.size
  claim every index, counter in counters {
    result[index] == Counter { ..counter, id: result[index].id }
  }

  claim if has_own_ids(counters) { result == counters }

  var done = List<Counter>()
  for counter in counters {
    var id = if counter.id.is_empty() {
      inferred_id(counter.name, counters)
    } else {
      copy counter.id
    }

    while id.is_empty() or done.any(other => other.id == id) { id.push('+') }
    done.push(Counter { ..counter, id })
  }

  done
}

// Every tab has to work out the same id. A name will do, unless it's shared. Then the id depends on
// all that's in those counters, so that one isn't taken for another in a save where they differ.
fn inferred_id(name: Str, counters: [Counter]) -> Text {
  namesakes = counters.filter(it => it.name == name)
  if namesakes.size == 1 { name } else { "{name} {crc.crc32(0, json.encode(namesakes))}" }
}
