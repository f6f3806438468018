// What both the Answer and § 5 suggest, in the same words.
import ../desk
import ../rules/giving_way/best_start { BestStart }
import ../rules/remedies { Remedy, round_start }
import ../rules/schedule { Side }
import ../text/words { minutes, moment }
import ./advised_start { WillEnter }
import ./buttons { TryButton }
import ./typesetting { Name }

pub const no_interval = "No new interval for either job alone will do."

// Offers each of these jobs' round start, or warns of one that collides.
pub view RoundStarts(sides: List<Side>, place: Literal) {
  live found = sides.filter_map(side => round_start(desk.jobs, side).map(round => (side, round)))

  if @found.is_empty() { return }
  <ul class="options rounds">
    for (side, round) in @found key side {
      <li>
        match round {
          :clear(remedy) => <RoundOffer remedy={remedy} id="{place}-{side.name}"/>
          :collides(start) => {
            <span>
              <em class="caution">"Do not round"</em> " the start of " <Name side={side}/>
              " up to {moment(start)}, or they will collide again."
            </span>
          }
        }
      </li>
    }
  </ul>
}

view RoundOffer(remedy: Remedy, id: HtmlName) {
  <span id={id}>
    "For a round time, start " <Name side={remedy.delayed}/>
    " at {moment(remedy.start.time)}, which is {minutes(remedy.delay)} later."
    <WillEnter start={remedy.start}/>
  </span>
  <TryButton described_by={id} on.press={desk.try_remedy(remedy)}/>
}

pub view OfferItem(offer: BestStart, opening: Str, id: HtmlName) {
  <li>
    <span id={id}>
      "{opening} " <Name side={offer.giver}/> " give way"
      if offer.delay == 0 { " with no delay" } else { " and start {minutes(offer.delay)} later" }
      ", skipping {offer.toll.skipped.with_commas()} of its {offer.toll.runs().with_commas()} runs "
      "in a pattern."
    </span>
    <TryButton described_by={id} on.press={desk.try_best_start(offer)}/>
  </li>
}
