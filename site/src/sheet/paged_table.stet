// What the sheet's four tables share: their sorting, their pages and their footer.
import fields
import extra/data_table { Column, Query }
import ../plan

// Only the current page prints, so it has to hold the whole of any plan that a crew could follow.
const one_long_page = Query { page_size: 1000 }

// `cell` draws one field of a row, and `empty` is what shows if there are no rows.
pub view PagedTable<T: fields.Fields + Owned + Copy>(
  label: Str,
  columns: [Column],
  rows: List<T>,
  id_of: fn(T) -> Text,
  cell: view(T, Text),
  empty: Str = "",
) {
  var query = one_long_page
  live table = data_table.table(rows, id_of, columns, @query, on.query: @query = value)

  // Paging that was chosen for one list would leave rows of the next off the paper.
  task start_from_the_top {
    restart on plan.counter, plan.kitchen.holding

    @query = Query { ..one_long_page, sort: @query.sort }
  }

  <data_table.Table table={@table} label={label} empty={empty} cards={false} cell={cell}/>
  if @table.page_count > 1 { <data_table.Footer table={@table}/> }
}
