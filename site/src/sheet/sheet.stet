// The setup sheet, which is the only part of the page that prints.
import ../plan
import ../words
import ./cooks_list { BatchTable, DishTable }
import ./diagram { Diagram }
import ./tables { PullTable, RefillTable }

pub view Sheet() {
  service = plan.counter.service

  <section id="sheet" class="panel">
    <header>
      <h2>"Setup sheet: {plan.counter.name}"</h2>
      <p>
        "{words.hours(service)} · {service.students.with_noun("student", "students")}"
        if service.set_out_early > 0 {
          " · Pans out at {words.clock(service, -service.set_out_early)}"
        }
      </p>
    </header>
    <Diagram/>
    if not plan.findings.flags.is_empty() {
      <ul class="warnings" aria-label="Flags on this sheet">
        for index, flag in plan.findings.flags key index {
          <li><b>"{flag.kind().title}. "</b>{words.flag_text(flag, service)}</li>
        }
      </ul>
    }
    <div class="lists">
      <section id="pulls">
        <h3>"Pans to pull"</h3>
        <p class="muted">"Each refill goes out in a clean pan."</p>
        <PullTable/>
      </section>
      <section id="refills">
        <h3>"Refill times: {plan.counter.name}, {words.hours(service)}"</h3>
        <p class="muted">
          "These are estimates, so time each pan from when it goes out. {holding_note()}"
        </p>
        <RefillTable/>
      </section>
      <section id="cooking">
        <h3>"Cook's list: {plan.counter.name}, {words.hours(service)}"</h3>
        if plan.findings.outlooks.is_empty() {
          <p class="muted">"There's nothing to make."</p>
        } else {
          <div id="dishes"><DishTable/></div>
          <div id="batches"><BatchTable/></div>
        }
      </section>
    </div>
  </section>
}

fn holding_note() -> Text {
  holding = plan.kitchen.holding
  var limits = Set<Text>()
  limits.add("hot food after {words.duration(holding.hot)}")
  limits.add("cold food after {words.duration(holding.cold)}")
  for outlook in plan.findings.outlooks {
    dish = outlook.placed.pan.dish
    if dish.own_limit == outlook.limit {
      limits.add("{dish.name} after {words.duration(outlook.limit)}")
    }
  }

  "Discard {words.listed(limits.map(limit => limit))}, and clear the counter at closing."
}
