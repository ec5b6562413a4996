// Running the match, once, after the deadline.
import json { Json }
import server/http { Request, Response }
import server/verbs { Verbs }
import ./access { Officer }
import ./bodies { NoBody }
import ./state
import ./steps
import ./turns

pub fn add_routes(edit router: http.Router<Text>) {
  router.with(turns.whole_district, group => group.write("POST /match", run))
}

data Summary is Json { applicants: Int, placed: Int }

fn run(officer: Officer, request: Request, _: NoBody) -> Response {
  turns.write_alone(request, officer.caller, (state, tx) => {
    steps.run_match(edit state, tx)
    applicants = state.rankings.all().values().count(ranking => not ranking.schools.is_empty())
    http.json_of(200, Summary { applicants, placed: state.results.size() })
  })
}
