// A write keeps its database connection while it waits for another. So each caller may only have a
// few under way, and the rest wait here without one.
import error
import server/http
import server/slots

const max_writes_at_once = 2

// This leaves a write half of a request's time to do its work.
const max_wait = 15s

// Runs a write once its caller has room for another, or fails with 429.
pub fn run_write(caller: Str, write: fn() -> http.Response fails error.Error) -> http.Response {
  slots.run_when_free(caller, () => max_writes_at_once, max_wait, write)
    else fail error.new(429, "Your earlier changes are still under way.", code: "busy")
}
