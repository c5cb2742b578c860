// The two tables of the cook's list.
import fields
import extra/data_table { column }
import ../plan
import ../rules/batches { Batch, batches, dish_totals }
import ../words
import ./paged_table { PagedTable }

// `id` is none in the row of totals.
data DishRow { id: Int?, dish: Text, to_make: Int, served: Int, left_over: Int }

data BatchRow {
  number: Int,
  start: Int?,
  listed_at: Int,  // The Start column sorts by this, which is the ready time if there's no start.
  ready: Int,
  dish: Text,
  portions: Int,
  tenths: Int,
  pans: Text,
}

DishRow is fields.Fields
BatchRow is fields.Fields

pub view DishTable() {
  // Sorting would put the totals among the dishes.
  live columns = [
    column("dish", "Dish", sortable: false, cell_class: "wrap"),
    column("to_make", "To make", sortable: false),
    column("served", "Served", sortable: false),
    column("left_over", "Left over", sortable: false),
  ]
  live rows = dish_rows()

  <PagedTable
    label="Portions of each dish"
    columns={@columns}
    rows={@rows}
    id_of={row => row.id.map(id => "{id}") else "total"}
  >
    view cell(row, field) {
      <span class.total={row.id is none}>
        match field {
          "to_make" => "{row.to_make.with_commas()}"
          "served" => "{row.served.with_commas()}"
          "left_over" => "{row.left_over.with_commas()}"
          else => "{row.dish}"
        }
      </span>
    }
  </PagedTable>
}

fn dish_rows() -> List<DishRow> {
  totals = dish_totals(plan.findings.outlooks)
  totals.map(it => dish_row(it.dish.id, it.dish.name, it.to_make, it.served))
    + [dish_row(none, "Total", totals.sum(it => it.to_make), totals.sum(it => it.served))]
}

fn dish_row(id: Int?, dish: Str, to_make: Int, served: Int) -> DishRow {
  DishRow { id, dish, to_make, served, left_over: to_make - served }
}

pub view BatchTable() {
  live columns = [
    column("listed_at", "Start"),
    column("ready", "Ready"),
    column("dish", "Dish", sortable: false, cell_class: "wrap"),
    column("portions", "Portions"),
    column("tenths", "Quarts"),
    column("pans", "Pans", sortable: false),
  ]
  live due = batches(plan.findings.outlooks, plan.kitchen.holding)
  live rows = List.filled_by(@due.size, number => batch_row(number, @due[number]))

  <PagedTable label="Batches" columns={@columns} rows={@rows} id_of={row => "{row.number}"}>
    view cell(row, field) {
      service = plan.counter.service

      // If a batch is ready the day before, its start and its first pan are marked so too. That's
      // too wide for paper, so the marks in these two columns go under their times.
      stacks_marks = words.is_day_before(service, row.ready)

      match field {
        "listed_at" => if row.start is some(start) {
          <span class.stacked={stacks_marks}>{words.cooks_time(service, start)}</span>
        } else {
          "Not set"
        }
        "ready" => <span class.stacked={stacks_marks}>{words.cooks_time(service, row.ready)}</span>
        "portions" => "{row.portions.with_commas()}"
        "tenths" => "{(row.tenths / 10).with_commas()}.{row.tenths % 10}"
        "pans" => <span class="pans">{row.pans}</span>
        else => "{row.dish}"
      }
    }
  </PagedTable>
}

fn batch_row(number: Int, batch: Batch) -> BatchRow {
  service = plan.counter.service
  pans = batch.pans.map(
    pan => "{pan.fill} for {pan.place.label()} at {words.cooks_time(service, pan.minute)}"
  )
  BatchRow {
    number,
    start: batch.start(),
    listed_at: batch.listed_at(),
    ready: batch.ready,
    dish: batch.dish.name,
    portions: batch.portions,
    tenths: batch.tenths_of_quarts(),
    pans: pans.join("\n"),
  }
}
