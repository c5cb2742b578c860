// The setup sheet's pans to pull and refill times.
import fields
import extra/data_table { Query, column }
import ../plan
import ../rules/chores { Equipment, Pull, Refill, pull_list, refills }
import ../words

data PullRow { item: Text, at_opening: Int, for_refills: Int, total: Int }

data RefillRow {
  number: Int,
  minute: Int,
  pan: Text,
  chore: Text,
  is_late: Bool,
  fill: Int?,
  needed: Int?,
}

PullRow is fields.Fields
RefillRow is fields.Fields

// Only the current page prints, so it has to hold the whole of any plan that a crew could follow.
const one_long_page = Query { page_size: 1000 }

pub view PullTable() {
  var query = one_long_page
  live columns = [
    column("item", "Item"), column("at_opening", "To open"), column("for_refills", "Refills"),
    column("total", "Total"),
  ]
  live rows = pull_list(plan.counter, plan.findings.outlooks).map(pull_row)
  live table = data_table.table(@rows, row => row.item, @columns, @query, on.query: @query = value)

  <data_table.Table table={@table} label="Pans to pull" cards={false}/>
}

fn pull_row(pull: Pull) -> PullRow {
  Pull { equipment, at_opening, for_refills } = pull
  PullRow { item: name_of(equipment), at_opening, for_refills, total: at_opening + for_refills }
}

fn name_of(equipment: Equipment) -> Text {
  match equipment {
    :pan(size, depth) => "{size.label} pan, {depth.label}"
    :cover(size) => "{size.label} cover"
    :short_bar => "Support bar, 12 in"
    :long_bar => "Support bar, 20 in"
    :spoon => "Serving spoon"
  }
}

// Paging that was chosen for one list would leave rows of the next off the paper.
pub helper long_pages() {
  pub var query = one_long_page

  pub fn show(next: Query) { @query = next }

  task start_from_the_top {
    restart on plan.counter, plan.kitchen.holding

    @query = Query { ..one_long_page, sort: @query.sort }
  }
}

pub view RefillTable() {
  live pages = long_pages()
  live columns = [
    column("minute", "Time", width: 80),
    column("pan", "Pan", cell_class: "wrap"),
    column("chore", "Old pan", cell_class: "wrap"),
    column("fill", "Fill with"),
    column("needed", "New pan serves"),
  ]
  live due = refills(plan.findings.outlooks)
  live rows = List.filled_by(@due.size, number => refill_row(number, @due[number]))
  live table = data_table.table(
    @rows,
    row => "{row.number}",
    @columns,
    @pages.query,
    on.query: @pages.show(value),
  )

  <data_table.Table
    table={@table}
    label="Refill times"
    empty="No pan needs a refill."
    cards={false}
  >
    view cell(row, field) {
      match field {
        "minute" => "{words.clock(plan.counter.service, row.minute)}"
        "chore" => if row.is_late { <b class="late">{row.chore}</b> } else { {row.chore} }
        "fill" => "{row.fill.map(words.portions) else ""}"
        "needed" => "{row.needed.map(words.portions) else "No refill"}"
        else => "{row.pan}"
      }
    }
  </data_table.Table>
  if @table.page_count > 1 { <data_table.Footer table={@table}/> }
}

fn refill_row(number: Int, refill: Refill) -> RefillRow {
  is_late = refill.discarded > 0
  RefillRow {
    number,
    minute: refill.minute,
    pan: "{refill.placed.place.label()} {refill.placed.pan.dish.name}",
    chore: if is_late { "Discard about {refill.discarded}" } else { "Empty" },
    is_late,
    fill: refill.fill,
    needed: refill.needed,
  }
}
