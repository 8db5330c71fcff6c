// Changes that overlap, which have to end as if one had come first.
import keys
import tasks
import server/scenarios { wait }
import ./helpers {
  Act, Practice, add_person, bed, history, hold_up_writes, practice, secrets, with_server,
}

with scenarios
with Keys, keys.KeyChecks = secrets()

// ## Every pair of changes to a plan

// Takes three like plans from `waiting`. Two get the acts one by one, in each order, and the last
// has to end like one of those when it gets both at once.
fn Practice.expect_in_some_order(self, acts: [Act], waiting: [(Int, Int)]) {
  one_by_one = [[0, 1], [1, 0]].map(order => {
    (plan, proposal) = waiting[order[0]]
    var statuses = List.filled(2, 0)
    for at in order { statuses[at] = @act(acts[at], plan, proposal) }
    (statuses, history(plan))
  })

  // Each has read all that it can before either may write.
  (plan, proposal) = waiting[2]
  (statuses, _) = tasks.all(
    () => {
      wait(400ms)
      tasks.map_index(2, at => @act(acts[at], plan, proposal))
    },
    () => hold_up_writes(1s),
  )
  expect one_by_one.has((statuses, history(plan)))
}

test "any two changes to a plan at once end as if one had come first" {
  set_time_limit(5m)
  with_server(() => {
    (the, is_approved, first) = (practice(), each(false, true), each(Act.all))
    for second in Act.all[Int(first)..] {
      the.expect_in_some_order([first, second], List.filled_by(3, _ => the.waiting(is_approved)))
    }
  })
}

test "choosing again and any other change at once end as if one had come first" {
  set_time_limit(5m)
  with_server(() => {
    (the, is_approved, other) = (practice(), each(false, true), each(Act.all))
    waiting = List.filled_by(3, _ => the.waiting(is_approved))
    the.make_unavailable(the.yew)
    the.expect_in_some_order([:replace_box, other], waiting)
  })
}

// ## Particular races

test "when a proposal is accepted, rejected and withdrawn at once, only one of those happens" {
  with_server(() => {
    the = practice()
    plan = the.draft([bed("Front", [(the.box, 4.0)])])
    proposal = the.proposal(plan)
    acts = [(the.cleo, "accept"), (the.cleo, "reject"), (the.dana, "withdraw")]
    statuses = tasks.map_index(3, i => acts[i].0.decide(acts[i].1, proposal).status())
    expect statuses.sorted() == [204, 409, 409]
    expect (the.cleo.plan(plan).json_at("approved") != "null") == (statuses[0] == 204)
    for (person, verb) in acts {
      expect person.decide(verb, proposal).text_at("code") == "not_proposed"
    }
  })
}

test "a plan that's accepted and redrawn at once gets only one of those" {
  set_time_limit(5m)
  with_server(() => {
    the = practice()
    plan = the.draft([bed("Front", [(the.box, 4.0)])])
    (seen, turn) = (the.proposal(plan), each(0..2))
    drawing = [bed("Front", [(the.holly, 6.0)])]
    statuses = simulate(only: [], () => tasks.map_index(2, i => if i == turn {
      the.cleo.decide("accept", seen).status()
    } else {
      the.dana.redraw(plan, drawing).status()
    }))

    if statuses[turn] == 204 {
      expect statuses[1 - turn] == 409
      expect the.cleo.planting(plan, "approved") == "16 Box"
      expect the.cleo.plan(plan).json_at("proposed") == "null"
    } else {
      expect (statuses[turn], statuses[1 - turn]) == (409, 200)
      expect the.cleo.plan(plan).json_at("approved") == "null"
      expect the.cleo.planting(plan, "proposed") == "10 Holly"
    }
  })
}

test "two substitutions and an acceptance at once lose nothing" {
  with_server(() => {
    the = practice()
    plan = the.approved([bed("Front", [(the.box, 1.0), (the.yew, 2.0), (the.lavender, 4.0)])])
    seen = the.propose(the.box, [the.holly])
    turn = each(0..3)
    statuses = tasks.map_index(3, i => match (i + turn) % 3 {
      0 => the.cleo.decide("accept", seen).status()
      1 => the.dana.substitute(the.yew, [the.holly]).status()
      else => the.dana.substitute(the.lavender, [the.holly]).status()
    })

    expect the.cleo.planting(plan, "proposed") == "11 Holly"
    if statuses.sorted() == [200, 200, 204] {
      expect the.cleo.planting(plan, "approved") == "6 Yew, 25 Lavender, 2 Holly"
    } else {
      expect statuses.sorted() == [200, 200, 409]
      expect the.cleo.planting(plan, "approved") == "4 Box, 6 Yew, 25 Lavender"
    }
  })
}

test "a bed that's accepted and withdrawn at once gets one of those, and the other bed waits" {
  set_time_limit(5m)
  with_server(() => {
    the = practice()
    (plan, turn) = (the.three_beds(), each(0..2))
    proposal = the.propose(the.box, [the.holly])
    statuses = simulate(only: [], () => tasks.map_index(2, i => {
      verb = if i == turn { "accept" } else { "withdraw" }
      the.who_may(verb).decide_beds(verb, proposal, ["Front"]).status()
    }))

    expect statuses.sorted() == [200, 409]
    front = if statuses[turn] == 200 { "13 Lavender, 7 Holly" } else { "16 Box, 13 Lavender" }
    expect the.cleo.planting(plan, "approved") == "{front}; 36 Box; 19 Lavender"
    expect the.cleo.changed_beds(the.proposal(plan)) == "Back: 36 Box to 15 Holly"
  })
}

test "two swaps at once, in different beds, are both in the open proposal" {
  set_time_limit(5m)
  with_server(() => {
    the = practice()
    plan = the.three_beds()
    swaps = [("Front", the.holly), ("Back", the.yew)]
    statuses = simulate(
      only: [],
      () => tasks.map(
        swaps,
        ((name, chosen)) => the.dana.swap(plan, name, the.box, chosen).status(),
      ),
    )
    expect statuses == [200, 200]
    expect the.cleo.planting(plan, "proposed") == "13 Lavender, 7 Holly; 25 Yew; 19 Lavender"
  })
}

// ## Exclusions and the catalog

test "a plant that's excluded just as it's substituted is never approved" {
  set_time_limit(5m)
  with_server(() => {
    the = practice()
    (plan, turn) = (the.approved([bed("Front", [(the.box, 4.0)])]), each(0..2))
    statuses = simulate(only: [], () => tasks.map_index(2, i => if i == turn {
      the.cleo.exclude([the.yew]).status()
    } else {
      the.dana.substitute(the.box, [the.yew, the.holly]).status()
    }))

    expect statuses.sorted() == [200, 204]
    status = the.cleo.decide("accept", the.proposal(plan)).status()
    expect (status, the.cleo.planting(plan, "approved")) is (204, "7 Holly") | (409, "16 Box")
  })
}

test "once an exclusion is saved, an acceptance that was under way can't approve its plant" {
  with_server(() => {
    the = practice()
    (plan, proposal) = the.waiting(true)
    acceptance = each(Act.accept, Act.accept_front)
    (approved_then, _, _) = tasks.all(
      () => {
        wait(1500ms)  // By now the acceptance has made its checks, and waits to write.
        expect the.cleo.exclude([the.yew]).status() == 204
        the.cleo.planting(plan, "approved")
      },
      () => {
        wait(400ms)
        the.act(acceptance, plan, proposal)
      },
      () => hold_up_writes(3s, only_revisions: true),
    )
    expect the.cleo.planting(plan, "approved") == approved_then
  })
}

test "a substitute that becomes unavailable during a substitution is judged once, as it starts" {
  set_time_limit(5m)
  with_server(() => {
    the = practice()
    the.make_substitution_long()
    _ = the.dana.substitute(the.box, [the.yew])
    (report, _) = tasks.all(
      () => the.dana.substitute(the.box, [the.yew, the.holly]),
      () => {
        wait(2s)
        the.make_unavailable(the.yew)
      },
    )
    for at in 0..20 {
      expect report.text_at("plans.{at}.outcome") == "already_proposed"
      expect report.json_at("plans.{at}.conflicts") == "[]"
    }
  })
}

test "two designers who correct a plant at once are both answered, and neither's change is lost" {
  with_server(() => {
    (the, drew) = (practice(), add_person("drew", :designer))
    changes = [
      (the.dana, `{"spacing_cm":60,"traits":["toxic"]}`),
      (drew, `{"spacing_cm":70,"is_available":false}`),
    ]
    (statuses, _) = tasks.all(
      () => {
        wait(400ms)
        tasks.map(changes, ((person, body)) => person.api.patch("/plants/{the.box}", body).status())
      },
      () => hold_up_writes(1s),
    )
    expect statuses == [204, 204]
    listed = drew.api.get("/plants")
    expect listed.json_at("items.0.traits") == `["toxic"]`
    expect listed.json_at("items.0.is_available") == "false"
  })
}
