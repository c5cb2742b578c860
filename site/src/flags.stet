// The list of what's wrong with the arrangement.
import icons { Icon }
import ./arranging
import ./plan
import ./rules/outlook { Outlook }
import ./rules/review { Flag, FlagKind }
import ./rules/well { Pan }
import ./words

pub view Flags() {
  <section id="flags" class="panel" tabindex="-1">
    <header>
      <h2>"Flags ({plan.findings.flags.size})"</h2>
      if plan.findings.drips.any(drip => drip.risk() != :harmless) {
        <button
          class="small"
          data-tip="Moves pans to avoid drips, and keeps their sizes"
          aria-busy={arranging.rearrange.running}
          on.click={arranging.rearrange()}
        >
          <Icon name={icons.shuffle}/>"Rearrange"
        </button>
      }
    </header>
    if plan.findings.outlooks.is_empty() {
      <p class="muted">"There's nothing to check until a dish is on the counter."</p>
    } else if not plan.findings.flags.any(flag => flag.kind().is_about_safety) {
      <p class="all-clear">
        <Icon name={icons.circle_check}/>
        "No spoon carries a listed allergen over a dish without it, and no pan outstays its holding time."
      </p>
    }
    <ul>
      for index, flag in plan.findings.flags key index { <FlagRow flag={flag}/> }
    </ul>
  </section>
}

view FlagRow(flag: Flag) {
  <li>
    <FlagIcon kind={flag.kind()}/>
    <button class="plain about" on.click={plan.select(flag.culprit().place)}>
      <b>{flag.kind().title}</b>
      <span>{words.flag_text(flag, plan.counter.service)}</span>
    </button>
    if flag is :outstays(outlook) | :rushed(outlook) {
      <Remedy outlook={outlook} kind={flag.kind()}/>
    }
  </li>
}

view Remedy(outlook: Outlook, kind: FlagKind) {
  placed = outlook.placed

  if outlook.best_depth() is some(depth) {
    <button
      class="link remedy"
      aria-label="Use a {depth.label} pan for {words.pan_name(placed)}"
      on.click={arranging.replace_pan(placed.place, Pan { ..placed.pan, depth })}
    >
      "Use a {depth.label} pan"
    </button>
  } else {
    <span class="muted remedy">
      if kind == :rushed {
        "No other depth suits. {rush_advice(outlook)}"
      } else if outlook.limit <= outlook.early {
        "Its time is up before anyone is served. Set the line out later."
      } else if outlook.suits_a_smaller_size() {
        "No other depth suits. Try a smaller size."
      } else {
        "No other depth or smaller size suits. Discard it on time, or serve something else."
      }
    </span>
  }
}

// A larger size is no help to a pan that something else keeps from being filled.
fn rush_advice(outlook: Outlook) -> Str {
  load = outlook.rushed_load() else panic("a rushed pan empties")
  if outlook.filling.largest_batch == load.fill {
    "Try a larger batch, or a second pan."
  } else if load.fill < outlook.filling.capacity {
    "It only gets what's taken within its holding time."
  } else {
    "Try a larger size, or a second pan."
  }
}

pub view FlagIcon(kind: FlagKind) {
  <span class="flag-icon {kind.name}" data-tip={kind.title}>
    match kind {
      :allergen => <Icon name={icons.droplet}/>
      :outstays => <Icon name={icons.clock}/>
      :diet => <Icon name={icons.leaf}/>
      :rushed => <Icon name={icons.zap}/>
    }
  </span>
}
