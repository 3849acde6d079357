// Changes may have to wait for a new threshold. This lets them, without holding up those who read.
import error
import semaphore { Semaphore }
import tasks
import server/http
import ./access { Login }
import ./turns

// A new threshold may have to change every site's flags, so it has this long.
pub const threshold_limit = 10m

// Any other change has time to wait for a threshold, and then a minute to be saved. This has to be
// the whole server's limit, since a route's own doesn't cover the wait below.
pub const time_limit = threshold_limit + 1m

// Nothing else needs longer than the library usually allows.
pub const usual_limit = 30s

// A change holds a connection while it waits for its turn. Transactions have 14 unless SQL_POOL is
// set, so this leaves some for reading. The rest wait here, in the order that they came.
pub const max_changes_at_once = 10
pub locked port Places = Semaphore

pub data ChangesInLine { max_body: Size }

pub ChangesInLine is http.Order<Login> {
  fn answer(
    self,
    edit arrived: http.Arrived<Login>,
    steps: http.OrderSteps<Login>,
  ) -> http.Response {
    arrived.require_path()
    route = arrived.require_route()
    if not turns.is_change(arrived.request()) or arrived.caller() is none {
      return within_usual_limit(() => arrived.run(steps, route))
    }

    // A client that's slow to send its body doesn't hold a place. `run` refuses one that's too
    // large.
    arrived.read_body(steps, @max_body) catch error.Error { status: 413, .. } {}
    semaphore.with_permit(Places, () => arrived.run(steps, route)) catch tasks.CancelReason(_) {
      fail error.unavailable("a change waited too long for its turn")
    }
  }
}

// Fails with 504 if the time runs out, as the server does at its own limit.
fn within_usual_limit(answer: fn() -> http.Response fails error.Error) -> http.Response {
  tasks.limit_waits(usual_limit, () => answer() catch e {
    if tasks.cancel_reason() is not some(:timed_out) { fail e }
    fail error.with_client_message(error.new(504), "the request took too long")
  })
}
