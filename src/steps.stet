// A step is the work of a route that writes. Each subject has a file in steps/.
part steps/enrollment, steps/round, steps/claims, steps/matching, steps/waiting_lists
part steps/places, steps/withdrawals, steps/appeals, steps/clearings

import codec
import error
import client/new_token { NewToken }
import server/auth
import server/saved_state { Tx }
import ./clearing_plan
import ./fairness
import ./lottery
import ./match_plan
import ./numbering
import ./refuse
import ./state {
  Account, Appeal, AppealStatus, Child, Choices, ClaimStatus, DeadlineSet, Family, Move, Name,
  Place, Policy, PriorityClaim, Ranking, Role, Round, Ruling, School, Stamp, State,
}
import ./waiting_order
