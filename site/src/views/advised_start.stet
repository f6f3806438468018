// How the page gives a start that it advises, and what it says of one that's past day 7.
import ../rules/advised_start { AdvisedStart, StandIn }
import ../text/words { moment }

table run_called(stand_in: StandIn) -> Str {
  :run_before        => "the run before it"
  :last_run_of_day_7 => "the last run of day 7"
}

pub view StartInstead(start: AdvisedStart) {
  "Start it at {moment(start.time)} instead of {moment(start.was)}." <WillEnter start={start}/>
}

pub view WillEnter(start: AdvisedStart) {
  if start.stand_in is some(run) {
    " That is past day 7, so the page will enter {run_called(run)} as the first."
  }
}

pub view HasEntered(start: AdvisedStart) {
  if start.stand_in is some(run) {
    <span>
      "The delay is to {moment(start.time)}. "
      "That is past day 7, so the page has entered {run_called(run)}. "
    </span>
  }
}
