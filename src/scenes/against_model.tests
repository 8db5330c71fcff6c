// Sends generated histories of one plan to the server and to the model in model.tests, and compares
// them after each step.
import json
import keys
import server/scenarios { Reply }
import ../conflicts { Conflict }
import ../plant { Light }
import ./helpers {
  Person, Practice, Shrub, add_person, bed, plant_json, practice, secrets, with_server,
}
import ./model { Ending, Model, ModelBed, ModelPatch, ModelSwap, surplus, total_of }

with scenarios
with Keys, keys.KeyChecks = secrets()

const model_beds: List<Str> = ["Sunny", "Shady", "Edge"]

const shrubs_by_name: List<Shrub> = [:box, :holly, :lavender, :yew]

// ## Sending a change to both

// Sends a substitution to the server and to the model, and compares their reports.
fn Model.expect_substituted(edit self, the: Practice, dropped: Shrub, listed: [Shrub]) {
  preferred = listed.filter(shrub => shrub != dropped)
  reply = the.dana.substitute(the.id(dropped), preferred.map(shrub => the.id(shrub)))
  expect reply.status() == if preferred.is_empty() { 400 } else { 200 }
  if preferred.is_empty() { return }
  outcome = @substitute(dropped, preferred)
  @expect_report(the, reply, outcome)
}

// Compares what each shrub's substitution would report, by offering a plant that suits no bed.
fn Model.expect_every_report(edit self, the: Practice, unsuited_id: Int) {
  for shrub in Shrub.all {
    outcome = @substitute(shrub, [])
    @expect_report(the, the.dana.substitute(the.id(shrub), [unsuited_id]), outcome)
  }
}

fn Model.expect_report(self, the: Practice, reply: Reply, expected: Text?) {
  if expected is some(outcome) {
    expect reply.int_at("plans.size") == 1 and reply.text_at("plans.0.outcome") == outcome
    listed = json.decode<List<Conflict>>(reply.json_at("plans.0.conflicts"))
    expect listed.map(found => Int(found.plant_id)) == @conflicts().map(shrub => the.id(shrub))
  } else {
    expect reply.int_at("plans.size") == 0
  }
}

// Sends a swap to the server and to the model, and compares their answers.
fn Model.expect_swapped(edit self, the: Practice, plan: Int, wanted: ModelSwap) {
  before = the.cleo.plan(plan)
  reply = the.dana.swap(plan, model_beds[wanted.at], the.id(wanted.dropped), the.id(wanted.chosen))
  if @swap(wanted) is some(code) {
    expect reply.text_at("code") == code and the.cleo.plan(plan).body == before.body
  } else {
    expect reply.int_at("revision_id") == the.proposal(plan)
  }
}

// Sends a decision on beds to the server and to the model, and compares their answers.
fn Model.expect_decided(edit self, the: Practice, plan: Int, ending: Ending, named: [Int]) {
  (verb, before) = (ending.name, the.cleo.plan(plan))
  reply = the.who_may(verb)
    .decide_beds(verb, before.int_at("proposed.id"), named.map(at => model_beds[at]))
  after = the.cleo.plan(plan)
  if @decide_beds(ending, named) is some(code) {
    expect reply.text_at("code") == code and after.body == before.body
    return
  }

  for (which, revision) in [("approved", @approved), ("proposed", @proposed)] {
    expect reply.json_at("{which}_id")
      == if revision is none { "null" } else { after.json_at("{which}.id") }
  }

  if ending is not :accept {
    expect after.json_at("approved") == before.json_at("approved")
  }
}

// ## Comparing what they show

fn describe_model(patches: [ModelPatch]) -> Text {
  patches.map(patch => "{patch.count()} {patch.shrub.title}").join(", ")
}

fn Model.expect_changes(self, plan: Int, client: Person) {
  (base, proposed) = (@base(), @proposed else return)
  beds = @changed().map(at => {
    removed = describe_model(surplus(base[at].patches, proposed[at].patches))
    added = describe_model(surplus(proposed[at].patches, base[at].patches))
    "{model_beds[at]}: {removed} to {added}"
  })

  plants = shrubs_by_name
    .filter(shrub => total_of(shrub, base) != total_of(shrub, proposed))
    .map(shrub => "{shrub.title} {total_of(shrub, base)} to {total_of(shrub, proposed)}")
  proposal = client.plan(plan).int_at("proposed.id")
  expect client.changed_beds(proposal) == beds.join("; ")
  expect client.changed_plants(proposal) == plants.join(", ")
}

fn Model.expect_shown(self, plan: Int, client: Person, installer: Person) {
  for (which, revision) in [("approved", @approved), ("proposed", @proposed)] {
    if revision is some(beds) {
      expect client.planting(plan, which)
        == beds.map(home => describe_model(home.patches)).join("; ")
    } else {
      expect client.plan(plan).json_at(which) == "null"
    }
  }

  approved = @approved else return
  lines = shrubs_by_name.filter_map(shrub => {
    total = total_of(shrub, approved)
    if total > 0 { some("{total} {shrub.title}") } else { none }
  })

  expect installer.plant_list(plan) == lines.join(", ")
}

// ## A history

// Returns whether the list has the shrub afterward.
fn toggle(edit shrubs: List<Shrub>, shrub: Shrub) -> Bool {
  if shrubs.has(shrub) { shrubs.retain(one => one != shrub) } else { shrubs.push(shrub) }
  shrubs.has(shrub)
}

type Change = exclusion | availability | light | spacing

// In each round the designer substitutes, something changes, she may send another list, she swaps
// plants in single beds, and the proposal may be decided, first by some of its beds and then whole.
// Unless `changed` is given, what changes is about her first choice.
data Round {
  dropped: Shrub,
  preferred: [Shrub; 3],
  change: Change,
  changed: Shrub?,
  sent_again: [Shrub; 3]?,
  swaps: [ModelSwap?; 2],
  bed_ending: Ending,
  is_named: [Bool; 3],
  names_only_changed: Bool,
  ending: Ending,
}

test "the server agrees with a plain model" (starts_approved: Bool, rounds: [Round; 12]) {
  set_time_limit(5m)
  with_server(() => {
    (the, ivan) = (practice(), add_person("ivan", :installer))
    heather = the.dana.add_plant(plant_json("Heather", 30, soils: [:peat]))
    var model = Model {}
    drawn = [Shrub.box, :yew, :box, :holly]
    sent = drawn.map(shrub => (the.id(shrub), 3.0))
    plan = the.draft([bed("Sunny", sent), bed("Shady", sent, :full_shade), bed("Edge", sent[1..3])])
    _ = the.dana.assign(plan, ivan)
    patches = drawn.map(shrub => ModelPatch { shrub, area: 3, spacing: model.spacings[Int(shrub)] })
    model.drawing = [false, true].map(is_shady => ModelBed { is_shady, patches })
    model.drawing.push(ModelBed { is_shady: false, patches: patches[1..3] })
    model.proposed = model.drawing
    if starts_approved {
      _ = the.cleo.decide("accept", the.proposal(plan))
      model.approved = model.proposed.take()
    }

    for round in rounds {
      model.expect_substituted(the, round.dropped, round.preferred)

      changed = round.changed else round.preferred[0]
      path = "/plants/{the.id(changed)}"
      _ = match round.change {
        :exclusion => {
          _ = toggle(edit model.excluded, changed)
          the.cleo.exclude(model.excluded.map(shrub => the.id(shrub)))
        }
        :availability => {
          is_available = not toggle(edit model.unavailable, changed)
          the.dana.api.patch(path, json.object().put("is_available", is_available).finish())
        }
        :light => {
          lights = if toggle(edit model.needs_sun, changed) {
            Light.all[..1]
          } else {
            Light.all[..]
          }

          the.dana.api.patch(path, json.object().put("lights", lights).finish())
        }
        :spacing => {
          model.spacings[Int(changed)] += 7
          the.dana.api.patch(
            path,
            json.object().put("spacing_cm", model.spacings[Int(changed)]).finish(),
          )
        }
      }

      model.expect_shown(plan, the.cleo, ivan)
      if round.sent_again is some(listed) {
        model.expect_substituted(the, round.dropped, listed)
        model.expect_shown(plan, the.cleo, ivan)
      }

      for wanted in round.swaps {
        model.expect_swapped(the, plan, wanted else continue)
        model.expect_shown(plan, the.cleo, ivan)
      }

      model.expect_every_report(the, heather)
      model.expect_changes(plan, the.cleo)
      if model.proposed is not none and round.bed_ending is not :leave_open {
        offered = if round.names_only_changed { model.changed() } else { [2, 0, 1] }
        model.expect_decided(the, plan, round.bed_ending, offered.filter(at => round.is_named[at]))
        model.expect_shown(plan, the.cleo, ivan)
        model.expect_changes(plan, the.cleo)
      }

      if model.proposed is none or round.ending is :leave_open { continue }
      decider = if round.ending is :withdraw { the.dana } else { the.cleo }
      decision = decider.decide(round.ending.name, the.proposal(plan))
      if round.ending is :accept and not model.conflicts().is_empty() {
        expect decision.text_at("code") == "unsuitable_substitute"
      } else {
        expect decision.status() == 204
        if round.ending is :accept {
          model.approved = model.proposed.take()
        } else {
          model.turn_down()
        }
      }

      model.expect_shown(plan, the.cleo, ivan)
    }
  })
}
