// A write keeps its database connection while it waits for another. So each caller may only have a
// few under way, and the rest wait here without one.
import error
import server/http
import server/slots
import ./stray

const max_writes_at_once = 2

// This leaves a write half of a request's time to do its work.
const max_wait = 15s

// Every write comes through here before its route is run.
pub data FairShare {}

pub FairShare is http.Order<Text> {
  fn answer(self, edit arrived: http.Arrived<Text>, steps: http.OrderSteps<Text>) -> http.Response {
    arrived.require_path()
    route = arrived.require_route()
    if arrived.request().method is "GET" | "HEAD" { return arrived.run(steps, route) }
    stray.refuse_query(edit arrived)
    caller = arrived.caller() else return arrived.run(steps, route)
    slots.run_when_free(caller, () => max_writes_at_once, max_wait, () => arrived.run(steps, route))
      else fail error.new(429, "Your earlier changes are still under way.", code: "busy")
  }
}
