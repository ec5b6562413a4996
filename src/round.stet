// The admissions round. It's open until its deadline, and then closed until the match is run.
import error
import json { Json }
import server/http { Request, Response, SignedIn }
import server/verbs { Verbs }
import ./access { Officer }
import ./lottery
import ./paging { Page, Wanted }
import ./privacy
import ./refuse
import ./state { DeadlineSet, Round, Stamp, State }
import ./turns

pub fn add_routes(edit router: http.Router<Text>) {
  router.read("GET /round", show)
  router.read("GET /round/deadlines", list_deadlines)
  router.with(turns.may_wait, group => group.write("PUT /round", set_deadline))
}

pub type Phase = open | closed | matched

pub data RoundView {
  phase: Phase,
  deadline: Moment?,
  lottery_seed_hash: Text?,
  lottery_seed: Text?,
  matched: Stamp?,
}

pub RoundView is Json { writes_null = true }

pub fn view(state: State, now: Moment) -> RoundView {
  phase: Phase = if state.is_matched() {
    :matched
  } else if state.is_closed(now) {
    :closed
  } else {
    :open
  }

  seed = state.round?.lottery_seed
  RoundView {
    phase,
    deadline: state.round?.deadline,
    lottery_seed_hash: seed.map(text => lottery.seed_hash(text)),
    lottery_seed: if phase is :matched { seed } else { none },
    matched: state.round?.matched,
  }
}

fn show(_: SignedIn<Text>, request: Request) -> Response {
  privacy.ask(request, :round(Clock.now()))
}

pub fn deadlines(state: State, wanted: Wanted) -> Page<DeadlineSet> {
  paging.of(state.deadlines.all().page(wanted.from, wanted.limit, (_, row) => copy row))
}

fn list_deadlines(_: SignedIn<Text>, request: Request, wanted: Wanted) -> Response {
  privacy.ask(request, :deadlines(wanted))
}

// RFC 3339 can't show this moment in UTC, or any later one.
const year_10000 = Moment.from_seconds(253_402_300_800)

data NewDeadline is Json { deadline: Moment }

// This can reopen a closed round, after officers have seen the rankings, so the record says if it
// did.
fn set_deadline(officer: Officer, request: Request, new: NewDeadline) -> Response {
  turns.write(request, officer.caller, (state, tx) => {
    refuse.if_matched(state)
    error.check(
      new.deadline > tx.now,
      "The deadline has to be in the future.",
      code: "past_deadline",
    )
    error.check(
      new.deadline < year_10000,
      "The deadline can't be after the year 9999 in UTC.",
      code: "far_deadline",
    )
    reopened = state.is_closed(tx.now)
    row = DeadlineSet { deadline: new.deadline, by: tx.user_id, at: tx.now, reopened }
    state.deadlines.insert(tx.new_id(), row)
    lottery_seed = state.round?.lottery_seed else lottery.new_seed()
    state.round = Round { deadline: new.deadline, lottery_seed }
    http.json_of(200, view(state, tx.now))
  })
}
