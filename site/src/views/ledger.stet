// The sixth article, which lists the collisions.
import fields
import extra/data_table { Query }
import ../desk
import ../rules/pattern { Collision }
import ../text/words
import ./print { Article, Term }
import ./timelines { Meeting }

const smallest_page = 10

data Entry { number: Int, collision: Collision }
Entry is fields.Fields

pub view Listing() {
  count = desk.listed.size

  <Article number={6} title="The collisions, one by one">
    if count == 0 {
      <p>"Go through the whole pattern, run by run. There are " <strong>"none"</strong> "."</p>
    } else {
      <p>
        "Go through the whole pattern, run by run. It has "
        <strong>{words.counted(count, "collision")}</strong> ". "
        "{if count == 1 { "It" } else { "Each" }} comes again every {words.span(desk.whole.length)}."
      </p>
    }
    view margin() {
      <Term amount={desk.listed_minutes} note="minutes in the list"/>
      <Term amount={desk.shared_minutes} note="shared on the dial"/>
      <i>
        if desk.listed_minutes == desk.shared_minutes {
          "The two agree, which checks the work."
        } else {
          "A run that is longer than the dial passes the same minutes more than once."
        }
      </i>
    }
    view plate() {
      if count > 0 { <Ledger/> }
    }
  </Article>
}

view Ledger() {
  var wanted_page = 1
  var page_size = smallest_page

  task turn_back {
    restart on desk.jobs

    @wanted_page = 1
  }

  // A pattern can have twenty thousand collisions, so the table is given one page at a time.
  live page = max(1, min(@wanted_page, desk.listed.size.ceil_div(@page_size)))
  live skipped = (@page - 1) * @page_size
  live entries = List.filled_by(min(@page_size, desk.listed.size - @skipped), at => {
    Entry { number: @skipped + at + 1, collision: desk.listed[@skipped + at] }
  })

  live columns = [
    ("number", "No."), ("begins", "Begins"), ("lasts", "Lasts"), ("runs", "The two runs"),
    ("again", "Again at"),
  ].map(((field, label)) => data_table.column(field, label, sortable: false, has_data: false))
  live table = data_table.table(
    @entries,
    entry => "{entry.number}",
    @columns,
    Query { page: @page, page_size: @page_size },
    server_total: desk.listed.size,
    on.query: (@wanted_page, @page_size) = (value.page, value.page_size),
  )

  <div class="ledger">
    <data_table.Table table={@table} label="Collisions" cards={false}>
      view cell(entry, field) {
        match field {
          "number" => "{entry.number.with_commas()}"
          "begins" => "{words.stamp(entry.collision.from)}"
          "lasts" => "{words.short_span(entry.collision.length())}"
          "runs" => <Meeting collision={entry.collision}/>
          else => "{words.stamp(entry.collision.from + desk.whole.length)}"
        }
      }
    </data_table.Table>
    if desk.listed.size > smallest_page { <data_table.Footer table={@table}/> }
  </div>
}
