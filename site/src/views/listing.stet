// The sixth article, which lists the collisions.
import ../desk
import ../rules/tally { minutes_in_list }
import ../text/words
import ./paged_list { PagedList, max_printed }
import ./timelines { Meeting }
import ./typesetting { Article, Term, if_nobody_gave_way }

const headings = [
  ("number", "No."), ("begins", "Begins"), ("lasts", "Lasts"), ("runs", "The two runs"),
  ("again", "Again at"),
]

pub view Listing() {
  count = desk.listed.size
  (counted, subject) = (words.counted(count, "collision"), if count == 1 { "It" } else { "Each" })

  <Article number={6} title="The collisions, one by one">
    if count == 0 {
      <p>"Go through the whole pattern, run by run. There are " <strong>"none"</strong> "."</p>
    } else {
      <p>
        "Go through the whole pattern, run by run. "
        if desk.is_averted {
          "It would have " <strong>{counted}</strong> " {if_nobody_gave_way}. {subject} would come"
        } else {
          "It has " <strong>{counted}</strong> ". {subject} comes"
        }
        " again every {words.period(words.span(desk.whole.length))}."
      </p>
    }
    view margin() {
      <Term amount={desk.listed_minutes} note="minutes in the list"/>
      <Term amount={desk.shared_minutes} note="shared on the dial"/>
      <i>
        if desk.listed_minutes == desk.shared_minutes {
          "The two agree, which checks the work."
        } else {
          "A run that is longer than the dial passes the same minutes more than once."
        }
      </i>
    }
    view plate() {
      if count > 0 { <CollisionList/> }
    }
  </Article>
}

view CollisionList() {
  <PagedList rows={desk.listed} label="Collisions" headings={headings}>
    view cell(collision, field) {
      match field {
        "begins" => "{words.stamp(collision.from)}"
        "lasts" => "{words.short_span(collision.length())}"
        "runs" => <Meeting collision={collision}/>
        else => "{words.stamp(collision.from + desk.whole.length)}"
      }
    }
    view unprinted() {
      minutes = desk.listed_minutes - minutes_in_list(desk.listed[..max_printed])
      "{words.minutes(minutes)} of the list's {desk.listed_minutes.with_commas()}"
    }
  </PagedList>
}
