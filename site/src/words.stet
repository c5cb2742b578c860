// How the page words its times, pans and flags.
import ./rules/counter { Placed }
import ./rules/dish { Allergen }
import ./rules/outlook { Outlook }
import ./rules/review { Flag }
import ./rules/service { Service, minutes_a_day }
import ./rules/well { Refusal }

// Returns the time of day, some minutes after a service opens, or before if they're negative.
pub fn clock(service: Service, minute: Int) -> Text {
  of_day = (service.opens + minute).floor_mod(minutes_a_day)
  hour = of_day / 60
  "{(hour + 11) % 12 + 1}:{(of_day % 60).zero_pad(2)} {if hour < 12 { "am" } else { "pm" }}"
}

pub fn is_day_before(service: Service, minute: Int) -> Bool { service.opens + minute < 0 }

pub fn cooks_time(service: Service, minute: Int) -> Text {
  clock(service, minute) + if is_day_before(service, minute) { ", day before" } else { "" }
}

pub fn hours(service: Service) -> Text {
  "{clock(service, 0)} to {clock(service, service.length())}"
}

pub fn duration(minutes: Int) -> Text {
  match (minutes / 60, minutes % 60) {
    (0, 0) => "under a minute"
    (0, rest) => "{rest} min"
    (whole, 0) => "{whole} h"
    (whole, rest) => "{whole} h {rest} min"
  }
}

pub fn portions(count: Int) -> Text { count.with_noun("portion", "portions") }

pub fn listed(items: [Text]) -> Text {
  if items.size <= 1 { return items.join("") }
  "{items[..items.size - 1].join(", ")} and {items[items.size - 1]}"
}

pub fn allergen_list(allergens: [Allergen]) -> Text {
  if allergens.is_empty() { "none listed" } else { listed(allergens.map(it => "{it.label}")) }
}

pub fn pan_name(placed: Placed) -> Text { "{placed.pan.dish.name} ({placed.place.label()})" }

pub fn pan_kind(placed: Placed) -> Text { "{placed.slot.size.mark} × {placed.pan.depth.label}" }

pub fn emptying(outlook: Outlook) -> Text {
  minutes = outlook.fastest() else return "not while it's out"
  "in {duration(minutes)} at the fastest"
}

pub fn refusal_text(refusal: Refusal) -> Text {
  match refusal {
    :wrong_heat(dish) =>
      "{dish.name} is a {dish.heat.name} dish, so it needs a {dish.heat.name} well."
    :no_room => "There isn't room for that in this well. Take a pan out first."
  }
}

pub fn flag_text(flag: Flag, service: Service) -> Text {
  match flag {
    :allergen(drip) => "The spoon from {pan_name(drip.from)} carries {allergen_list(drip.allergens())} over {pan_name(drip.over)}."
    :diet(drip) => "{pan_name(drip.from)} isn't {drip.over.pan.dish.diet.name}, and its spoon passes over {pan_name(drip.over)}."
    :outstays(outlook) => {
      times = outlook.loads
        .filter(load => load.ending == :timed_out)
        .map(load => clock(service, load.until))
      "{pan_name(outlook.placed)} would outstay its {duration(outlook.limit)} limit. Discard it at {listed(times)}."
    }
    :rushed(outlook) => {
      load = outlook.rushed_load() else panic("a rushed pan empties")
      "{pan_name(outlook.placed)} empties in {duration(load.minutes())} at the peak."
    }
  }
}

expect [0, 59, 720, 1440].map(minute => clock(Service { opens: 0 }, minute))
  == ["12:00 am", "12:59 am", "12:00 pm", "12:00 am"]

expect [-61, -60, 1440].map(minute => cooks_time(Service { opens: 60 }, minute))
  == ["11:59 pm, day before", "12:00 am", "1:00 am"]

expect [0, 45, 120, 135].map(duration) == ["under a minute", "45 min", "2 h", "2 h 15 min"]
expect allergen_list([:milk, :egg, :tree_nut]) == "milk, egg and tree nut"
