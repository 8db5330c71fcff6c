// A write's body and query are never ignored.
import keys
import server/scenarios { BodyType, Call, anonymous, served_routes }
import server/test_db
import ./helpers { add_person, naming, practice, proposal_of, secrets, substituting, with_server }

with scenarios
with Keys, keys.KeyChecks = secrets()

test "a whole decision that's sent with a body is refused, and decides nothing" {
  with_server(() => {
    (the, carl) = (practice(), add_person("carl", :client))
    plan = the.three_beds()
    proposal = the.propose(the.box, [the.holly])
    for verb in ["accept", "reject", "withdraw"] {
      for body in [naming(["Front"]), "Front"] {
        expect the.who_may(verb).api.post("/revisions/{proposal}/{verb}", body).status() == 400
      }
    }

    path = "/revisions/{proposal}/accept"
    expect carl.api.post(path, naming(["Front"])).status() == 404
    expect the.proposal(plan) == proposal
    expect the.cleo.plant_list(plan) == "52 Box, 32 Lavender"

    expect the.cleo.api.post(path, `{}`).status() == 204
    expect the.cleo.plant_list(plan) == "22 Holly, 32 Lavender"
    again = the.cleo.api.post(path, naming(["Front"]))
    expect again.status() == 409 and again.text_at("code") == "not_proposed"
  })
}

test "a whole decision is refused for its caller, a closed revision, its body and then a conflict" {
  with_server(() => {
    the = practice()
    _ = the.three_beds()
    (stale, proposal) = (the.propose(the.box, [the.yew]), the.propose(the.yew, [the.holly]))
    the.make_unavailable(the.holly)

    verb = each("accept", "reject", "withdraw")
    (partner, stranger) = if verb == "withdraw" {
      (the.cleo, add_person("drew", :designer))
    } else {
      (the.dana, add_person("carl", :client))
    }

    path = "/revisions/{proposal}/{verb}"
    expect anonymous().post(path, "Front").status() == 401
    expect partner.api.post(path, "Front").status() == 403
    expect stranger.api.post(path, "Front").status() == 404
    own = the.who_may(verb).api
    expect own.post("/revisions/{stale}/{verb}", "Front").text_at("code") == "not_proposed"
    expect own.post(path, "Front").status() == 400
    expect own.post(path, `{}`).status() == if verb == "accept" { 409 } else { 204 }
  })
}

test "a write with a query is refused, and a read still passes over a parameter that it doesn't know" {
  with_server(() => {
    the = practice()
    (first, second) = (the.three_beds(), the.three_beds())
    body = substituting(the.box, [the.holly])
    expect the.dana.api.post("/substitutions?plan_ids={first}", body).status() == 400
    for plan in [first, second] { expect the.cleo.plan(plan).json_at("proposed") == "null" }

    report = the.dana.substitute(the.box, [the.holly], only: [first])
    proposal = proposal_of(report)
    expect the.cleo.plan(second).json_at("proposed") == "null"

    path = "/revisions/{proposal}/accept?beds=Front"
    expect anonymous().post(path, "").status() == 401
    expect the.cleo.api.post(path, "").status() == 400
    expect the.proposal(first) == proposal
    expect the.cleo.api.post("/revisions/{proposal}/accept?", "").status() == 204

    listed = the.dana.api.get("/plans?limit=1&x=1")
    expect listed.status() == 200 and listed.body == the.dana.api.get("/plans?limit=1").body
  })
}

test "a write's query is refused after a stranger is, and before a wrong role or revision" {
  with_server(() => {
    (the, ivan) = (practice(), add_person("ivan", :installer))
    plan = the.three_beds()
    _ = the.dana.assign(plan, ivan)
    proposal = the.propose(the.box, [the.holly])
    expect anonymous().post("/revisions/{proposal}/accept?x=1", "").status() == 401

    carl = add_person("carl", :client)
    for (person, id) in [(the.dana, proposal), (ivan, proposal), (carl, proposal), (the.cleo, 99)] {
      refusal = person.api.post("/revisions/{id}/accept?x=1", "")
      expect refusal.status() == 400 and refusal.text_at("code") == "unexpected_query"
    }

    expect the.proposal(plan) == proposal
  })
}

// ## Every write

fn saved_rows() -> List<List<Text?>> {
  test_db.rows("select account::text from account order by id")
    + test_db.rows("select plant::text from plant order by id")
    + test_db.rows("select plan::text from plan order by id")
    + test_db.rows("select revision::text from revision order by id")
    + test_db.rows("select exclusions::text from exclusions order by client_id")
}

// Takes each route that writes. Every request that `spoil` makes of one that works has to get 400
// and change nothing.
fn expect_writes_refused(spoil: fn(Call) -> List<Call>) {
  writes = practice().every_write(add_person("ivan", :installer))
  expect writes.size == served_routes().count(((method, _)) => method != "GET")
  went_ahead = writes.filter(write => {
    before = saved_rows()
    statuses = spoil(write).map(spoiled => spoiled.send().status())
    is_refused = statuses.all(status => status == 400) and saved_rows() == before
    if is_refused { expect write.send().status() is 200 | 201 | 204 }
    not is_refused
  })

  expect went_ahead.map(write => "{write.method} {write.path}") == []
}

test "no write goes ahead with a body that it has no use for, or a part of one" {
  with_server(() => expect_writes_refused(write => {
    own: Text = if write.body.is_empty() { `{}` } else { write.body }
    comma = if write.body.is_empty() { "" } else { "," }
    bodies: List<Text> = [
      "Front",
      "stray=1",
      " ",
      "null",
      "[]",
      `""`,
      `{"stray":null}`,
      `{"stray":1` + comma + own[1..],
      own + own,
    ]
    bodies.map(body => Call { ..copy write, body })
      + [Call { ..copy write, body: "stray=1", body_type: :form }]
      + [Call { ..copy write, binary_body: [0xff], body_type: :bytes }]
  }))
}

test "no write goes ahead with a query, whatever is in it" {
  queries: List<Str> = ["dry_run=true", "limit=1", "id=1&id=2", "x", "x=", "=1", "&x=1", "%ff", "?"]
  with_server(() => expect_writes_refused(write => queries.map(query => Call {
    ..copy write,
    path: "{write.path}?{query}",
  })))
}

test "a write that takes no body accepts an empty object, however it's spaced or labeled" {
  with_server(() => {
    (body, body_type) = (each(`{}`, "\{ }\n"), each(BodyType.json, BodyType.form))
    for write in practice().every_write(add_person("ivan", :installer)) {
      if write.body.is_empty() {
        expect Call { ..write, body, body_type }.send().status() is 201 | 204
      }
    }
  })
}
