// The pieces that the book's text is set with.
import ../desk
import ../rules/schedule { Side }

// The dial and the first six articles show the runs as they're due, whoever gives way.
pub const if_nobody_gave_way = "if nobody gave way"

// A job's name, in the ink of its arc.
pub view Name(side: Side) {
  <bdi class="name job-{side.name}">{desk.current.name(side)}</bdi>
}

// A numbered article of the working, with its figures in the margin and any picture below.
pub view Article(
  number: Int,
  title: Str,
  children: view(),
  margin: view(),
  plate: view() = view() {},
) {
  <section class="article" id="article-{number}" tabindex="-1">
    <h2><span class="article-number">"§ {number}."</span> " {title}"</h2>
    <div class="prose">children()</div>
    <div class="margin">margin()</div>
    <div class="plate">plate()</div>
  </section>
}

// One line of a sum that's set out in a column. A total has a rule above it.
pub view Term(sign: Str = "", amount: Int, note: Str, is_total: Bool = false) {
  <div class="term" class.is-total={is_total}>
    <span class="figure">"{sign} {amount.with_commas()}"</span> " " <i>{note}</i>
  </div>
}

// A division with its remainder, as in "120 = 1 × 90 + 30".
pub view Division(dividend: Int, divisor: Int) {
  (quotient, remainder) = ((dividend / divisor).with_commas(), (dividend % divisor).with_commas())

  <div class="equation">
    "{dividend.with_commas()} = {quotient} × {divisor.with_commas()} + {remainder}"
  </div>
}
