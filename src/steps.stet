// A step is the work of a route that writes. Each subject has a file in steps/.
part steps/enrollment, steps/round, steps/waiting_lists, steps/places, steps/withdrawals
part steps/appeals, steps/clearings

import codec
import error
import client/new_token { NewToken }
import server/auth
import server/saved_state { Tx }
import ./clearing_plan
import ./fairness
import ./lottery
import ./refuse
import ./state {
  Account, Appeal, AppealStatus, Child, Choices, DeadlineSet, Family, Move, Name, Place, Policy,
  Ranking, Role, Round, Ruling, School, State,
}
import ./waiting_order
