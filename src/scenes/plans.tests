// Drawing a plan, and finding it again.
import json
import keys
import server/scenarios { anonymous }
import ../access { Role }
import ../plant { Light, Soil }
import ./helpers {
  Act, Practice, SentBed, Shrub, add_person, admin, bed, practice, proposal_of, secrets,
  with_server,
}

with scenarios
with Keys, keys.KeyChecks = secrets()

test "a new plan is counted, and only its designer and its client see it" {
  with_server(() => {
    the = practice()
    id = the.draft([bed("Front", [(the.box, 4.1)])])
    for party in [the.dana, the.cleo] {
      expect party.plan(id).int_at("proposed.beds.0.patches.0.count") == 17
      expect party.plan(id).json_at("approved") == "null"
      expect party.api.get("/plans").int_at("items.size") == 1
    }

    for role in Role.all {
      stranger = add_person(role.name, role)
      expect stranger.plan(id).status() == 404
      expect stranger.api.get("/plans").int_at("items.size") == 0
    }
  })
}

test "a plan that makes no sense is refused" {
  with_server(() => {
    the = practice()
    refused: List<(List<SentBed>, Text)> = [
      ([bed("Front", [(99, 1.0)])], "unknown_plant"),
      ([bed("Front", []), bed("front", [])], "duplicate_bed"),
      ([bed("Front", [(the.box, 1_000_000.0), (the.yew, 0.01)])], "bed_too_large"),
      ([bed("Front", List.filled(1_001, (the.box, 1.0)))], "too_many_patches"),
    ]
    for (beds, code) in refused {
      expect the.dana.send_plan(the.cleo, beds).text_at("code") == code
    }

    for area in [0.0, -1.0, 1.005, 1e30] {
      expect the.dana.send_plan(the.cleo, [bed("Front", [(the.box, area)])]).status() == 400
    }

    expect the.dana.send_plan(the.cleo, []).status() == 400
    expect the.dana.send_plan(the.dana, [bed("Front", [])]).text_at("code") == "unknown_account"
    expect the.cleo.send_plan(the.cleo, [bed("Front", [])]).status() == 403
    expect the.dana.api.get("/plans").int_at("items.size") == 0
  })
}

test "a plan can be redrawn until it's approved" {
  with_server(() => {
    the = practice()
    plan = the.draft([bed("Front", [(the.box, 4.0)])])
    drawing = [bed("Front", [(the.holly, 6.0)])]
    _ = the.cleo.decide("reject", the.proposal(plan))
    expect the.dana.redraw(plan, drawing).status() == 200
    _ = the.cleo.decide("accept", the.proposal(plan))
    expect the.cleo.planting(plan, "approved") == "10 Holly"
    expect the.dana.redraw(plan, drawing).text_at("code") == "already_approved"
  })
}

test "a never-approved plan has its last drawing's plants, for as long as it has a proposal" {
  with_server(() => {
    (the, ivan) = (practice(), add_person("ivan", :installer))
    plan = the.draft([bed("Front", [(the.lavender, 4.0)])])
    beds = [bed("Front", [(the.box, 4.0)])]
    _ = the.dana.redraw(plan, beds)
    _ = the.dana.assign(plan, ivan)
    _ = the.dana.substitute(the.box, [the.yew])
    proposal = the.propose(the.yew, [the.holly])

    shrubs = [the.box, the.lavender, the.yew, the.holly]
    for party in [the.dana, the.cleo] {
      expect shrubs.filter(id => party.has_plan_with(id)) == [the.box, the.holly]
    }

    expect not shrubs.any(id => ivan.has_plan_with(id))
    again = the.dana.substitute(the.box, [the.yew])
    expect again.text_at("plans.0.outcome") == "already_proposed"
    expect proposal_of(again) == proposal

    if each(false, true) {
      _ = the.cleo.decide("accept", proposal)
      for party in [the.dana, ivan] {
        expect shrubs.filter(id => party.has_plan_with(id)) == [the.holly]
      }
    } else {
      for _ in 0..2 { _ = the.cleo.decide("reject", the.proposal(plan)) }
      expect not shrubs.any(id => the.dana.has_plan_with(id))
    }

    expect the.dana.substitute(the.box, [the.yew]).int_at("plans.size") == 0
  })
}

// ## Reading a drawing back

test "a drawing that's rejected can be read back, changed and sent again" {
  with_server(() => {
    the = practice()
    plan = the.three_beds(is_approved: false)
    expect the.cleo.decide("reject", the.proposal(plan)).status() == 204
    expect the.dana.drawing(plan) == the.three_drawn_beds()
    expect the.dana.plan(plan).json_at("proposed") == "null"

    shown = the.dana.api.get("/plans/{plan}/drawing").body
    expect the.dana.api.put("/plans/{plan}/beds", shown.replace("9.00", "4")).status() == 200
    expect the.cleo.decide("accept", the.proposal(plan)).status() == 204
    expect the.cleo.plant_list(plan) == "32 Box, 32 Lavender"
    expect the.dana.drawing(plan)[1] == bed("Back", [(the.box, 4.0)], :part_shade)
  })
}

test "a drawing is read back without its substitutes, and only by its designer" {
  with_server(() => {
    (the, ivan) = (practice(), add_person("ivan", :installer))
    plan = the.three_beds()
    _ = the.dana.assign(plan, ivan)
    proposal = the.propose(the.box, [the.holly])
    expect the.dana.drawing(plan) == the.three_drawn_beds()
    expect the.cleo.decide("accept", proposal).status() == 204
    expect the.dana.drawing(plan) == the.three_drawn_beds()

    path = "/plans/{plan}/drawing"
    for other in [the.cleo.api, ivan.api, admin()] { expect other.get(path).status() == 403 }
    expect add_person("drew", :designer).api.get(path).status() == 404
    expect anonymous().get(path).status() == 401
    expect the.dana.api.get("/plans/{plan + 1}/drawing").status() == 404
  })
}

type Hundredths = Int where 1 <= it <= 33_333_333

// Front and Back have plants that an `Act` can replace. The third bed may be anything.
data Sketch { light: Light, soil: Soil, patches: [(Shrub, Hundredths)?; 3], is_reversed: Bool }

fn Sketch.beds(self, the: Practice) -> List<SentBed> {
  patches = @patches.filter_map(drawn => drawn.map(((shrub, area)) => {
    (the.id(shrub), F64(area) / 100.0)
  }))

  beds: List<SentBed> = [
    bed("Front", [(the.box, 4.0), (the.lavender, 2.0), (the.box, 0.01)]),
    bed("Back", [(the.yew, 1.5), (the.box, 1.0)]),
    bed(` Allée  "B"`, patches, @light, @soil),
  ]
  if @is_reversed { beds.reversed() } else { beds }
}

test "whatever becomes of a plan, its designer can read back the drawing that she last sent" (
  first: Sketch,
  steps: [(Act, Sketch); 12],
) {
  set_time_limit(5m)
  with_server(() => {
    the = practice()
    var sent = first.beds(the)
    plan = the.draft(sent)
    _ = the.draft([bed("Elsewhere", [(the.holly, 1.0)])])
    for (act, sketch) in steps {
      if act is :redraw {
        drawing = sketch.beds(the)
        if the.dana.redraw(plan, drawing).status() == 200 { sent = drawing }
      } else {
        shown = json.parse(the.cleo.plan(plan).body)
        _ = the.act(act, plan, shown.at("proposed").at("id").as_int() else 0)
      }

      expect the.dana.drawing(plan) == sent
    }
  })
}
