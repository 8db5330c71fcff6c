// Sharing the server: nobody's writes hold up other people, or make them start again.
import keys
import tasks
import server/scenarios { Call, served_routes, wait }
import server/test_db
import ./helpers {
  Person, Practice, add_person, bed, hold_up_writes, plant_json, practice, secrets, substituting,
  with_server,
}

with scenarios
with Keys, keys.KeyChecks = secrets()

// Sends a write more times at once than the server has connections, and returns the statuses.
// While they all wait, `reader` has to be shown the plan at once.
fn flood(write: Call, reader: Person, plan: Int) -> List<Int> {
  (_, statuses, _) = tasks.all(
    () => hold_up_writes(3s),
    () => {
      wait(400ms)
      tasks.map_index(20, _ => write.send().status())
    },
    () => {
      wait(1s)
      expect reader.api.with_timeout(1s).get("/plans/{plan}").end is :status(200)
    },
  )
  statuses
}

test "a designer who sends many substitutions at once doesn't hold up anyone else" {
  with_server(() => {
    the = practice()
    plan = the.approved([bed("Front", [(the.box, 4.0)])])
    body = substituting(the.box, [the.yew])
    write = the.dana.api.new_request("POST", "/substitutions", body)
    expect flood(write, the.cleo, plan) == List.filled(20, 200)
  })
}

test "a caller's third write waits for one of the first two, and gives up after 15 s" {
  set_time_limit(5m)
  with_server(() => {
    the = practice()
    (statuses, _) = tasks.all(
      () => {
        wait(400ms)
        tasks.map_index(3, i => the.dana.api.post("/plants", plant_json("Rose {i}", 50)).status())
      },
      () => hold_up_writes(16s),
    )
    expect statuses.sorted() == [201, 201, 429]
    expect the.dana.api.get("/plants").int_at("items.size") == 7
  })
}

test "whichever write someone sends many of at once, it's done, and nobody else is held up" {
  set_time_limit(5m)
  with_server(() => {
    (the, carl) = (practice(), add_person("carl", :client))
    plan = the.dana.send_plan(carl, [bed("Front", [(the.box, 4.0)])]).int_at("id")
    writes = the.every_write(add_person("ivan", :installer))
    expect writes.size == served_routes().count(((method, _)) => method != "GET")
    for write in writes {
      statuses = flood(write, carl, plan).sorted()

      // Some can only be done once, and the rest of those conflict.
      expect statuses[0] is 200 | 201 | 204
      expect statuses[1..] == List.filled(19, statuses[0]) or statuses[1..] == List.filled(19, 409)
    }
  })
}

test "a long substitution finishes while another designer goes on working" {
  set_time_limit(5m)
  with_server(() => {
    (the, drew, carl) = (practice(), add_person("drew", :designer), add_person("carl", :client))
    the.make_substitution_long()
    (report, _) = tasks.race(
      () => the.dana.substitute(the.box, [the.yew]),
      () => while not tasks.is_canceled() {
        tasks.uncanceled(1m, () => {
          drawn = drew.send_plan(carl, [bed("Side", [(the.holly, 1.0)])])
          expect carl.decide("accept", drawn.int_at("revision_id")).status() == 204
        })
      },
    )
    expect report.status() == 200
    expect report.int_at("plans.size") == 20
  })
}

test "no write, in its own garden or another, makes a long substitution fail or start again" {
  set_time_limit(5m)
  with_server(() => {
    (the, drew, carl) = (practice(), add_person("drew", :designer), add_person("carl", :client))
    writers = each(copy the, Practice { ..copy the, dana: drew, cleo: carl })
    writes = writers.every_write(add_person("ivan", :installer))
    the.make_substitution_long()
    (report, statuses) = tasks.all(
      () => the.dana.substitute(the.box, [the.yew]),
      () => {
        wait(1s)
        tasks.map(writes, write => write.send().status())
      },
    )
    expect report.int_at("plans.size") == 20
    for status in statuses { expect status is 200 | 201 | 204 }

    // A try that's thrown away uses up the ids of its revisions.
    expect test_db.rows("select max(id) from revision")
      == test_db.rows("select count(*) from revision")
  })
}
