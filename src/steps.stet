// The work of every route that writes. Its handler checks the caller, reads the request, calls one
// step and words the reply. The step makes any refusal that depends on the stored data, and every
// edit. Each subject has a file in steps/, as it has in rules/.
part steps/enrollment, steps/round, steps/claims, steps/matching, steps/seats
part steps/waiting_lists, steps/places, steps/withdrawals, steps/appeals, steps/clearings

import codec
import error
import client/new_token { NewToken }
import server/auth
import server/saved_state { Tx }
import ./clearing_plan
import ./fairness
import ./lottery
import ./match_plan
import ./numbering
import ./refuse
import ./state {
  Account, Appeal, AppealStatus, Child, Choices, ClaimStatus, Clearing, DeadlineSet, Family, Move,
  Name, Place, Policy, PriorityClaim, Role, Round, Ruling, School, SchoolList, Stamp, State,
}
import ./waiting_order
