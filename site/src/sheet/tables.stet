// The setup sheet's pans to pull and refill times.
import fields
import extra/data_table { column }
import ../plan
import ../rules/chores { Equipment, Pull, Refill, pull_list, refills }
import ../words
import ./paged_table { PagedTable }

data PullRow { item: Text, at_opening: Int, for_refills: Int, total: Int }

data RefillRow {
  number: Int,
  minute: Int,
  pan: Text,
  chore: Text,
  has_discard: Bool,
  fill: Int?,
  serves: Int?,
}

PullRow is fields.Fields
RefillRow is fields.Fields

pub view PullTable() {
  live columns = [
    column("item", "Item"), column("at_opening", "To open"), column("for_refills", "Refills"),
    column("total", "Total"),
  ]
  live rows = pull_list(plan.counter, plan.findings.outlooks).map(pull_row)

  <PagedTable label="Pans to pull" columns={@columns} rows={@rows} id_of={row => row.item}>
    view cell(row, field) {
      match field {
        "at_opening" => "{row.at_opening}"
        "for_refills" => "{row.for_refills}"
        "total" => "{row.total}"
        else => "{row.item}"
      }
    }
  </PagedTable>
}

fn pull_row(pull: Pull) -> PullRow {
  Pull { equipment, at_opening, for_refills } = pull
  PullRow { item: name_of(equipment), at_opening, for_refills, total: at_opening + for_refills }
}

fn name_of(equipment: Equipment) -> Text {
  match equipment {
    :pan(size, depth) => "{size.label} pan, {depth.label}"
    :cover(size) => "{size.label} cover"
    :short_bar => "Support bar, 12 in"
    :long_bar => "Support bar, 20 in"
    :spoon => "Serving spoon"
  }
}

pub view RefillTable() {
  live columns = [
    column("minute", "Time", width: 80),
    column("pan", "Pan", cell_class: "wrap"),
    column("chore", "Old pan", cell_class: "wrap"),
    column("fill", "Fill with"),
    column("serves", "New pan serves"),
  ]
  live due = refills(plan.findings.outlooks)
  live rows = List.filled_by(@due.size, number => refill_row(number, @due[number]))

  <PagedTable
    label="Refill times"
    columns={@columns}
    rows={@rows}
    id_of={row => "{row.number}"}
    empty="No pan needs a refill."
  >
    view cell(row, field) {
      match field {
        "minute" => "{words.clock(plan.counter.service, row.minute)}"
        "chore" => if row.has_discard { <b class="discard">{row.chore}</b> } else { {row.chore} }
        "fill" => "{row.fill.map(words.portions) else ""}"
        "serves" => "{row.serves.map(words.portions) else "No refill"}"
        else => "{row.pan}"
      }
    }
  </PagedTable>
}

fn refill_row(number: Int, refill: Refill) -> RefillRow {
  has_discard = refill.discarded > 0
  RefillRow {
    number,
    minute: refill.minute,
    pan: "{refill.placed.place.label()} {refill.placed.pan.dish.name}",
    chore: if has_discard { "Discard about {refill.discarded}" } else { "Empty" },
    has_discard,
    fill: refill.fill,
    serves: refill.serves,
  }
}
