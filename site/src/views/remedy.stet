// The fifth article, which says what to do about it.
import ../desk
import ../rules/arcs { arc_of }
import ../rules/fold { gap, turn }
import ../rules/leeway { leeway }
import ../rules/remedies { Remedy, nearest_interval, shortenings }
import ../rules/schedule { Side }
import ../text/words { minutes }
import ./advised_start { StartInstead }
import ./buttons { DelayButton, TryButton }
import ./suggestions { OfferItem, RoundStarts, no_interval }
import ./trial { TrialNote }
import ./typesetting { Article, Name, Term, if_nobody_gave_way }

pub view Remedying() {
  if desk.is_clear {
    <Leeway/>
  } else if desk.delays is [best, other] {
    <Delaying best={best} other={other}/>
  } else {
    <Shortening/>
  }
}

view Leeway() {
  <Article number={5} title="How much they may overrun">
    <TrialNote/>
    for side in Side.all {
      most = leeway(desk.jobs.job(side), desk.jobs.job(side.other())) else continue
      <p>
        <Name side={side}/>
        if most == 0 {
          " " <strong>"must not overrun"</strong> " at all, or it may run into "
        } else {
          " may overrun by " <strong>{minutes(most)}</strong> ", and still be clear of "
        }
        <Name side={side.other()}/> "."
      </p>
    }
    view margin() {
      for side in Side.all {
        (job, other) = (desk.jobs.job(side), desk.jobs.job(side.other()))
        most = leeway(job, other) else continue
        <div class="sum">
          <Term amount={gap(job, other)} note="to the other arc"/>
          <Term sign="−" amount={job.length} note={desk.current.name(side)}/>
          <Term amount={most} note="in hand" is_total={true}/>
        </div>
      }
    }
  </Article>
}

view Alternative() {
  if desk.is_averted {
    <p>"They would collide {if_nobody_gave_way}. Here is what it takes for no run to give way."</p>
  }
}

view Delaying(best: Remedy, other: Remedy) {
  <Article number={5} title="The smallest delay">
    <Alternative/>
    <p>
      "Turn the arc of " <Name side={best.delayed}/> " forward until it starts just where "
      <Name side={other.delayed}/> " ends. That takes " <strong>{minutes(best.delay)}</strong>
      ", and no less will do. " <StartInstead start={best.start}/>
    </p>
    <p>
      "If " <Name side={other.delayed}/> " is to wait instead, it must wait {minutes(other.delay)}."
    </p>
    <div class="choices"><DelayButton remedy={best}/> <DelayButton remedy={other}/></div>
    <RoundStarts sides={[best.delayed, other.delayed]} place="round"/>
    view margin() { <DelaySum remedy={best}/> }
  </Article>
}

// The delay as a subtraction of two places on the dial, borrowing a turn if it has to.
view DelaySum(remedy: Remedy) {
  fixed = desk.jobs.job(remedy.delayed.other())
  end = arc_of(fixed, desk.turn).end(desk.turn)
  start = arc_of(desk.jobs.job(remedy.delayed), desk.turn).from

  <Term amount={end} note="{desk.current.name(remedy.delayed.other())} ends"/>
  if end < start { <Term sign="+" amount={desk.turn} note="borrow a turn"/> }
  <Term sign="−" amount={start} note="{desk.current.name(remedy.delayed)} starts"/>
  <Term amount={remedy.delay} note="the delay" is_total={true}/>
}

view Shortening() {
  live cuts = shortenings(desk.jobs)
  live new_intervals = Side.all.filter_map(side => nearest_interval(desk.jobs, side))

  <Article number={5} title="How much shorter the runs must be">
    <Alternative/>
    <p>
      "Between them the runs must lose " <strong>{minutes(-desk.spare)}</strong> ". "
      if @cuts.is_empty() {
        "They would then have to share a single minute, which is finer than this page reckons."
      } else {
        "Then they will just fill the dial."
      }
    </p>
    <Options kind="cuts" remedies={@cuts}/>
    if not @new_intervals.is_empty() {
      <p>"Or keep the runs, and take the nearest interval whose dial will hold them."</p>
      <Options kind="intervals" remedies={@new_intervals}/>
    }
    if desk.advised is :nothing { <p>{no_interval}</p> }
    if not desk.offered.is_empty() {
      <p>"Or let one job give way, and skip each of its runs that meets the other."</p>
      <ul class="options offers">
        for offer in desk.offered {
          <OfferItem offer={offer} opening="Let" id="offer-{offer.giver.name}"/>
        }
      </ul>
    }

    // A note goes where its button was. Of the buttons here, only an offer leaves this article
    // showing, and only an offer changes the choice. § 7's best delay has its note in § 7.
    if desk.trial is some(tried) and tried.entered.choice != tried.chosen { <TrialNote/> }
    view margin() {
      <Term amount={desk.jobs.a.length + desk.jobs.b.length} note="the runs now"/>
      <Term sign="−" amount={-desk.spare} note="to be cut"/>
      <Term amount={desk.turn} note="the dial" is_total={true}/>
    }
  </Article>
}

view Options(kind: Literal, remedies: List<Remedy>) {
  <ul class="options {kind}">
    for at, remedy in remedies key at {
      <li>
        <span id="{kind}-{at}"><Instructions remedy={remedy}/></span>
        <TryButton described_by="{kind}-{at}" on.press={desk.try_remedy(remedy)}/>
      </li>
    }
  </ul>
}

view Instructions(remedy: Remedy) {
  for side in Side.all {
    (now, then) = (desk.jobs.job(side), remedy.before.job(side))
    if then.length != now.length { "Cut " <Name side={side}/> " to {minutes(then.length)}. " }
    if then.interval != now.interval {
      "Run " <Name side={side}/> " every {minutes(then.interval)}, "
      "for a dial of {turn(remedy.before.a, remedy.before.b).with_commas()}. "
    }
  }
  if remedy.delay == 0 {
    "No delay is needed."
  } else {
    "Start " <Name side={remedy.delayed}/> " {minutes(remedy.delay)} later."
  }
}
