// Writes take turns here, before they reach the store. The store drops a change that has kept
// another waiting for 10 seconds, so a long one mustn't have any behind it there.
import error
import server/http { Request, Response, SignedIn }
import server/saved_state { Edit }
import server/slots
import ./state { database, State }

// For a route that calls `write`. With a time limit of its own, a request that's waiting for its
// turn holds none of the server's slots that reads need.
pub const may_wait = http.Options { time_limit: 1m }

// For the match and a clearing. Each is worked out inside its change, so that nothing that it read
// can be out of date.
pub const whole_district = http.Options { cpu: 60s, time_limit: 5m, memory: 2 << 30 }

// A short change takes one share of the store, so that many can be synced together. A long change
// takes them all.
const all_shares = 1 << 32

pub inline fn write(
  request: Request,
  caller: SignedIn<Text>,
  change: Edit<State, Response>,
) -> Response {
  with_shares(1, () => database.write(request, caller, change))
}

// For a change whose work grows with the district.
pub inline fn write_alone(
  request: Request,
  caller: SignedIn<Text>,
  change: Edit<State, Response>,
) -> Response {
  with_shares(all_shares, () => database.write(request, caller, change))
}

inline fn with_shares(shares: Size, save: fn() -> Response fails error.Error) -> Response {
  slots.run_when_free_by_size("the store", shares, all_shares, 20s, save)
    else fail error.with_retry_after(
      error.unavailable("it got no turn to write", code: "busy"),
      10s,
    )
}
