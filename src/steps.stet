// A step is the work of a route that writes. Each subject has a file in steps/.
part steps/round, steps/waiting_lists, steps/places, steps/withdrawals, steps/appeals
part steps/clearings

import error
import ./clearing_plan
import ./fairness
import ./refuse
import ./state { Appeal, AppealStatus, Choices, Move, Place, Ranking, Ruling, State }
import ./waiting_order
