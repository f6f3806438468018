// A numbered list, in pages on the screen, and from its first row on paper.
import fields
import extra/data_table { Query }
import ../desk

const smallest_page = 10
pub const max_printed = 100

data Entry<T> { number: Int, row: T }
Entry<T: fields.Fields> is fields.Fields

// Each of the `headings` is a field and its label. `unprinted` says what the rows past
// `max_printed` come to.
pub view PagedList<T: Owned + Copy + fields.Fields>(
  rows: List<T>,
  label: Str,
  headings: [(Str, Str)],
  cell: view(T, Text),
  unprinted: view(),
) {
  var wanted_page = 1
  var page_size = smallest_page

  task turn_back {
    restart on desk.jobs, desk.choice

    @wanted_page = 1
  }

  live page = max(1, min(@wanted_page, rows.size.ceil_div(@page_size)))
  live is_paged = rows.size > smallest_page

  <div class.screen-only={@is_paged}>
    <ListPage
      rows={rows}
      label={label}
      headings={headings}
      cell={cell}
      query={Query { page: @page, page_size: @page_size }}
      has_controls={@is_paged}
      on.turn={(@wanted_page, @page_size) = (value.page, value.page_size)}
    />
  </div>

  // Nobody can turn to the next rows on paper, so it gets a table of its own. That's always drawn,
  // so that it's ready however the browser is asked to print.
  if @is_paged {
    left_out = rows.size - max_printed
    <div class="paper-only">
      <ListPage
        rows={rows}
        label={label}
        headings={headings}
        cell={cell}
        query={Query { page: 1, page_size: max_printed }}
        has_controls={false}
      />
      if left_out > 0 {
        <p class="left-out">
          "{left_out.with_commas()} more {if left_out == 1 { "is" } else { "are" }} left out, with "
          unprinted()
          "."
        </p>
      }
    </div>
  }
}

// A pattern can have twenty thousand rows, so the table is given one page at a time.
view ListPage<T: Owned + Copy + fields.Fields>(
  rows: List<T>,
  label: Str,
  headings: [(Str, Str)],
  cell: view(T, Text),
  query: Query,
  has_controls: Bool,
  on.turn: Query,
) {
  live skipped = (query.page - 1) * query.page_size
  live entries = List.filled_by(min(query.page_size, rows.size - @skipped), at => {
    Entry { number: @skipped + at + 1, row: rows[@skipped + at] }
  })

  live columns = headings.map(
    ((field, heading)) => data_table.column(field, heading, sortable: false, has_data: false)
  )
  live table = data_table.table(
    @entries,
    entry => "{entry.number}",
    @columns,
    query,
    server_total: rows.size,
    on.query: on.turn(value),
  )

  <div class="paged-list">
    <data_table.Table table={@table} label={label} cards={false}>
      view cell(entry, field) {
        if field == "number" { "{entry.number.with_commas()}" } else { cell(entry.row, field) }
      }
    </data_table.Table>
    if has_controls { <data_table.Footer table={@table}/> }
  </div>
}
