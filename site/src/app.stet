import site
import ./desk
import ./rules/schedule { Side }
import ./views/answer { Answer }
import ./views/colophon { Colophon }
import ./views/dial { Dial }
import ./views/giving_way { GivingWayArticle }
import ./views/job_fields { ChoiceFields, JobFields }
import ./views/listing { Listing }
import ./views/remedy { Remedying }
import ./views/title { Title }
import ./views/working { Fitting, Folding, Placing, Repeating }

const config = site.Config { base: "./" }

view Page() {
  <main class="book light">
    <Title/>
    <section class="question" aria-label="The two jobs">
      <div class="jobs">
        for side in Side.all {
          <JobFields side={side}/>
        }
      </div>
      <ChoiceFields/>
      <Dial/>
    </section>
    <article class="working">
      if desk.is_link_damaged {
        <p class="notice" role="alert">
          "That link could not be read, so this is the first example."
        </p>
      }
      <Answer/>
      <Repeating/>
      <Folding/>
      <Placing/>
      <Fitting/>
      <Remedying/>
      <Listing/>
      <GivingWayArticle/>
      <Colophon/>
    </article>
  </main>
}
