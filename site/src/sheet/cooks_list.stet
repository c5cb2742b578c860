// The two tables of the cook's list.
import fields
import extra/data_table { column }
import ../plan
import ../rules/batches { Batch, batches, dish_totals }
import ../words
import ./tables { long_pages }

// `id` is none in the row of totals.
data DishRow { id: Int?, dish: Text, to_make: Int, served: Int, left_over: Int }

data BatchRow {
  number: Int,
  start: Int,
  has_start: Bool,
  ready: Int,
  dish: Text,
  portions: Int,
  tenths: Int,
  pans: Text,
}

DishRow is fields.Fields
BatchRow is fields.Fields

pub view DishTable() {
  live pages = long_pages()

  // Sorting would put the totals among the dishes.
  live columns = [
    column("dish", "Dish", sortable: false, cell_class: "wrap"),
    column("to_make", "To make", sortable: false),
    column("served", "Served", sortable: false),
    column("left_over", "Left over", sortable: false),
  ]
  live rows = dish_rows()
  live table = data_table.table(
    @rows,
    row => row.id.map(id => "{id}") else "total",
    @columns,
    @pages.query,
    on.query: @pages.show(value),
  )

  <data_table.Table table={@table} label="Portions of each dish" cards={false}>
    view cell(row, field) {
      <span class.total={row.id is none}>
        match field {
          "to_make" => "{row.to_make.with_commas()}"
          "served" => "{row.served.with_commas()}"
          "left_over" => "{row.left_over.with_commas()}"
          else => "{row.dish}"
        }
      </span>
    }
  </data_table.Table>
  if @table.page_count > 1 { <data_table.Footer table={@table}/> }
}

fn dish_rows() -> List<DishRow> {
  totals = dish_totals(plan.findings.outlooks)
  totals.map(it => dish_row(it.dish.id, it.dish.name, it.to_make, it.served))
    + [dish_row(none, "Total", totals.sum(it => it.to_make), totals.sum(it => it.served))]
}

fn dish_row(id: Int?, dish: Str, to_make: Int, served: Int) -> DishRow {
  DishRow { id, dish, to_make, served, left_over: to_make - served }
}

pub view BatchTable() {
  live pages = long_pages()
  live columns = [
    column("start", "Start"),
    column("ready", "Ready"),
    column("dish", "Dish", sortable: false, cell_class: "wrap"),
    column("portions", "Portions"),
    column("tenths", "Quarts"),
    column("pans", "Pans", sortable: false),
  ]
  live due = batches(plan.findings.outlooks, plan.kitchen.holding)
  live rows = List.filled_by(@due.size, number => batch_row(number, @due[number]))
  live table = data_table.table(
    @rows,
    row => "{row.number}",
    @columns,
    @pages.query,
    on.query: @pages.show(value),
  )

  <data_table.Table table={@table} label="Batches" cards={false}>
    view cell(row, field) {
      service = plan.counter.service
      is_crowded = words.is_day_before(service, row.ready)

      match field {
        "start" => if row.has_start {
          <span class.stacked={is_crowded}>{words.cooks_time(service, row.start)}</span>
        } else {
          "Not set"
        }
        "ready" => <span class.stacked={is_crowded}>{words.cooks_time(service, row.ready)}</span>
        "portions" => "{row.portions.with_commas()}"
        "tenths" => "{(row.tenths / 10).with_commas()}.{row.tenths % 10}"
        "pans" => <span class="pans">{row.pans}</span>
        else => "{row.dish}"
      }
    }
  </data_table.Table>
  if @table.page_count > 1 { <data_table.Footer table={@table}/> }
}

fn batch_row(number: Int, batch: Batch) -> BatchRow {
  service = plan.counter.service
  pans = batch.pans.map(
    pan => "{pan.fill} for {pan.place.label()} at {words.cooks_time(service, pan.minute)}"
  )
  BatchRow {
    number,
    start: batch.listed_at(),
    has_start: batch.start() is not none,
    ready: batch.ready,
    dish: batch.dish.name,
    portions: batch.portions,
    tenths: batch.tenths_of_quarts(),
    pans: pans.join("\n"),
  }
}
