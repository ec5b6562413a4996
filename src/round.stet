// The admissions round. It's open until its deadline, and then closed until the match is run.
import json { Json }
import server/http { Request, Response, SignedIn }
import server/verbs { Verbs }
import ./access { Officer }
import ./lottery
import ./paging { Page, Wanted }
import ./privacy
import ./state { DeadlineSet, Stamp, State }
import ./steps
import ./turns

pub fn add_routes(edit router: http.Router<Text>) {
  router.read("GET /round", show)
  router.read("GET /round/deadlines", list_deadlines)
  router.with(turns.may_wait, group => group.write("PUT /round", set_deadline))
}

pub type Phase = open | closed | matched

pub data RoundView {
  phase: Phase,
  deadline: Moment?,
  lottery_seed_hash: Text?,
  lottery_seed: Text?,
  matched: Stamp?,
}

pub RoundView is Json { writes_null = true }

pub fn view(state: State, now: Moment) -> RoundView {
  phase: Phase = if state.is_matched() {
    :matched
  } else if state.is_closed(now) {
    :closed
  } else {
    :open
  }

  seed = state.round?.lottery_seed
  RoundView {
    phase,
    deadline: state.round?.deadline,
    lottery_seed_hash: seed.map(text => lottery.seed_hash(text)),
    lottery_seed: if phase is :matched { seed } else { none },
    matched: state.round?.matched,
  }
}

fn show(_: SignedIn<Text>, request: Request) -> Response {
  privacy.ask(request, :round(Clock.now()))
}

pub fn deadlines(state: State, wanted: Wanted) -> Page<DeadlineSet> {
  paging.of(state.deadlines.all().page(wanted.from, wanted.limit, (_, row) => copy row))
}

fn list_deadlines(_: SignedIn<Text>, request: Request, wanted: Wanted) -> Response {
  privacy.ask(request, :deadlines(wanted))
}

data NewDeadline is Json { deadline: Moment }

fn set_deadline(officer: Officer, request: Request, new: NewDeadline) -> Response {
  turns.write(request, officer.caller, (state, tx) => {
    steps.set_deadline(edit state, edit tx, new.deadline)
    http.json_of(200, view(state, tx.now))
  })
}
