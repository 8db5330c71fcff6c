// The steps that every request goes through before its route is run.
import server/http
import ./fair_share
import ./stray

pub data RequestOrder {}

pub RequestOrder is http.Order<Text> {
  fn answer(self, edit arrived: http.Arrived<Text>, steps: http.OrderSteps<Text>) -> http.Response {
    arrived.require_path()
    route = arrived.require_route()
    if arrived.request().method is "GET" | "HEAD" { return arrived.run(steps, route) }

    stray.refuse_query(edit arrived)
    caller = arrived.caller() else return arrived.run(steps, route)
    fair_share.run_write(caller, () => arrived.run(steps, route))
  }
}
