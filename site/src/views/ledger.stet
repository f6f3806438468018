// The sixth article, which lists the collisions.
import fields
import extra/data_table { Query }
import ../desk
import ../rules/pattern { Collision }
import ../rules/tally { minutes_in_list }
import ../text/words
import ./print { Article, Term, if_nobody_gave_way }
import ./timelines { Meeting }

const smallest_page = 10
const max_printed = 100

data Entry { number: Int, collision: Collision }
Entry is fields.Fields

pub view Listing() {
  count = desk.listed.size
  (counted, subject) = (words.counted(count, "collision"), if count == 1 { "It" } else { "Each" })

  <Article number={6} title="The collisions, one by one">
    if count == 0 {
      <p>"Go through the whole pattern, run by run. There are " <strong>"none"</strong> "."</p>
    } else {
      <p>
        "Go through the whole pattern, run by run. "
        if desk.is_averted {
          "It would have " <strong>{counted}</strong> " {if_nobody_gave_way}. {subject} would come"
        } else {
          "It has " <strong>{counted}</strong> ". {subject} comes"
        }
        " again every {words.period(words.span(desk.whole.length))}."
      </p>
    }
    view margin() {
      <Term amount={desk.listed_minutes} note="minutes in the list"/>
      <Term amount={desk.shared_minutes} note="shared on the dial"/>
      <i>
        if desk.listed_minutes == desk.shared_minutes {
          "The two agree, which checks the work."
        } else {
          "A run that is longer than the dial passes the same minutes more than once."
        }
      </i>
    }
    view plate() {
      if count > 0 { <Ledger/> }
    }
  </Article>
}

view Ledger() {
  var wanted_page = 1
  var page_size = smallest_page

  task turn_back {
    restart on desk.jobs

    @wanted_page = 1
  }

  live page = max(1, min(@wanted_page, desk.listed.size.ceil_div(@page_size)))
  live is_paged = desk.listed.size > smallest_page

  <div class.screen-only={@is_paged}>
    <LedgerPage
      page={@page}
      page_size={@page_size}
      has_controls={@is_paged}
      on.turn={(@wanted_page, @page_size) = (value.page, value.page_size)}
    />
  </div>
  if @is_paged { <PrintedLedger/> }
}

// Nobody can turn to the next rows on paper, so it gets a table of its own. That's always drawn, so
// that it's ready however the browser is asked to print.
view PrintedLedger() {
  left_out = desk.listed.size - max_printed

  <div class="paper-only">
    <LedgerPage page={1} page_size={max_printed} has_controls={false}/>
    if left_out > 0 {
      minutes = desk.listed_minutes - minutes_in_list(desk.listed[..max_printed])
      <p class="left-out">
        "{left_out.with_commas()} more {if left_out == 1 { "is" } else { "are" }} left out, "
        "with {words.minutes(minutes)} of the list's {desk.listed_minutes.with_commas()}."
      </p>
    }
  </div>
}

// A pattern can have twenty thousand collisions, so the table is given one page at a time.
view LedgerPage(page: Int, page_size: Int, has_controls: Bool, on.turn: Query) {
  live skipped = (page - 1) * page_size
  live entries = List.filled_by(min(page_size, desk.listed.size - @skipped), at => {
    Entry { number: @skipped + at + 1, collision: desk.listed[@skipped + at] }
  })

  live columns = [
    ("number", "No."), ("begins", "Begins"), ("lasts", "Lasts"), ("runs", "The two runs"),
    ("again", "Again at"),
  ].map(((field, label)) => data_table.column(field, label, sortable: false, has_data: false))
  live table = data_table.table(
    @entries,
    entry => "{entry.number}",
    @columns,
    Query { page, page_size },
    server_total: desk.listed.size,
    on.query: on.turn(value),
  )

  <div class="ledger">
    <data_table.Table table={@table} label="Collisions" cards={false}>
      view cell(entry, field) {
        match field {
          "number" => "{entry.number.with_commas()}"
          "begins" => "{words.stamp(entry.collision.from)}"
          "lasts" => "{words.short_span(entry.collision.length())}"
          "runs" => <Meeting collision={entry.collision}/>
          else => "{words.stamp(entry.collision.from + desk.whole.length)}"
        }
      }
    </data_table.Table>
    if has_controls { <data_table.Footer table={@table}/> }
  </div>
}
