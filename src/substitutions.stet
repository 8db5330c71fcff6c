// The route that replaces a plant across a designer's plans. It's one transaction, so either every
// plan gets its proposal or none does.
import error
import json { Json }
import sql
import server/db { Tx }
import server/http
import server/row_ids
import server/verbs { Verbs }
import ./access { Designer, Plans, Reviser }
import ./bed { Bed }
import ./catalog
import ./choice { Exclusions, Objection }
import ./conflicts { Conflict }
import ./exclusions
import ./plans
import ./plant { Plant, PlantId }
import ./revisions { Revision }
import ./second_choice { Base }

pub fn add_routes(edit router: http.Router<Text>) {
  // The largest report is about 100 MB, and can take more than the usual 250 ms to write out.
  router.with(
    http.Options { cpu: 1s },
    reports => reports.change("POST /substitutions", substitute),
  )
}

const max_substitutes = 20
const max_plans = 200

type Preferences = List<PlantId> where 1 <= it.size <= max_substitutes

// Without `plan_ids`, it's for all of the designer's plans.
data Substitution { plant_id: PlantId, substitute_ids: Preferences, plan_ids: List<Int>? }
Substitution is Json { null_is_none = false }

type Outcome =
  | proposed          // At least one bed has a substitute, in a new revision.
  | no_substitute     // None suits any bed that has the plant.
  | already_proposed  // The plan's open proposal has replaced the plant.

data PassedOver { plant_id: PlantId, reason: Objection }
data BedReport { name: Text, substitute_id: PlantId?, passed_over: List<PassedOver> }

data PlanReport {
  plan_id: Int,
  outcome: Outcome,
  revision_id: Int?,
  beds: List<BedReport>,
  conflicts: List<Conflict>,  // in the proposal that the plan is left with
}

data Report is Json { plans: List<PlanReport> }
BedReport is Json { writes_null = true }
PlanReport is Json { writes_null = true }

// No revision is ever deleted, so a repeat of the request may show its beds' names.
BedReport is row_ids.Searchable { skip name }
PlanReport is row_ids.Searchable { skip conflicts }

fn substitute(reviser: Reviser, edit tx: Tx, wanted: Substitution) -> Report {
  // Each plan is offered the plants that the designer named, in her order.
  claim before revise(_, _, _, replaced, offered) {
    replaced.id == wanted.plant_id and offered.map(one => one.id) == wanted.substitute_ids
  }

  if wanted.substitute_ids.has(wanted.plant_id) {
    fail error.bad_request("A plant can't be its own substitute.", code: "own_substitute")
  }

  plants = catalog.look_up(edit tx, [wanted.plant_id] + wanted.substitute_ids)
  dropped = plants.get(wanted.plant_id)
  candidates = wanted.substitute_ids.map(id => copy plants.get(id))
  only = wanted.plan_ids.map(named => own_plans(edit tx, reviser.designer, named))
  affected = affected_plans(edit tx, reviser.designer, dropped, only, most: max_plans + 1)
  if affected.size > max_plans {
    fail error.bad_request(
      "Over {max_plans} plans have that plant. Name some at a time in plan_ids.",
      code: "too_many_plans",
    )
  }

  Report { plans: affected.map(id => revise(edit tx, reviser, id, dropped, candidates)) }
}

// ## Finding the plans

// Returns the named plans, once each, or fails with 400 unless they're all the designer's.
fn own_plans(edit tx: Tx, designer: Designer, named: [Int]) -> List<Int> {
  own = tx.all<Int>("select id from {access.plans_by(designer)} where id = any({named})")
  if Set.of(own) != Set.of(named) {
    fail error.bad_request("One of those isn't a plan of yours.", code: "unknown_plan")
  }

  own
}

fn limited_to(only: List<Int>?, rows: sql.Rows<Plans>) -> sql.Rows<Plans> {
  if only is some(ids) { rows.where("id = any({ids})") } else { rows }
}

// Returns the plans that have the plant, and those where a waiting substitute newly replaces it. It
// stops looking once it has `most`.
fn affected_plans(
  edit tx: Tx,
  designer: Designer,
  dropped: Plant,
  only: List<Int>?,
  most: Int,
) -> List<Int> {
  using = limited_to(only, plans.using(designer.user(), dropped.id))
  ids = tx.all<Int>("select id from {using} order by id limit {most}")
  others =
    limited_to(only, plans.replacing(designer.user(), dropped.name)).where("id <> all({ids})")
  (ids + plans_replacing(edit tx, designer, others, dropped, most - ids.size)).sorted()
}

// Returns up to `most` of the plans in `among` where a waiting substitute newly replaces `dropped`.
// SQL can't tell that from one that's approved already, so each plan's revisions are read.
fn plans_replacing(
  edit tx: Tx,
  designer: Designer,
  among: sql.Rows<Plans>,
  dropped: Plant,
  most: Int,
) -> List<Int> {
  own = access.revisions_seen_by(designer.user())
  var found = List<Int>()
  for id in tx.all<Int>("select id from {among} order by id") {
    if found.size == most { break }
    proposal = revisions.current(edit tx, own, id, :proposed)
      else panic("the plan was found by its proposal")
    base = revisions.base(edit tx, own, id)
    if proposal.beds.any(one => second_choice.has_waiting_substitute(one, base.beds, dropped)) {
      found.push(id)
    }
  }

  found
}

// ## Revising one plan

// Returns every plant that may be a substitute in these beds, before or after the substitution. The
// candidates are kept as they were first read, so that one can't both suit a bed and conflict in
// it.
fn substitutes_in(edit tx: Tx, beds: [Bed], candidates: [Plant]) -> Map<PlantId, Plant> {
  var plants = copy catalog.look_up(edit tx, conflicts.all_substitutes(beds)).by_id
  for candidate in candidates { plants[candidate.id] = candidate }
  plants
}

// Returns the plan's base, or none if every substitute in `from` still suits. There's then no
// conflict and nothing to choose again, so a second large revision needn't be read.
fn base_if_needed(
  edit tx: Tx,
  designer: Designer,
  from: Revision,
  plants: Map<PlantId, Plant>,
  excluded: Exclusions,
) -> Base? {
  claim if succeeds {
    (result is none) == conflicts.all_suit(from.beds, plants, excluded)
  }

  claim if succeeds and result is some(base) {
    if from.status == :approved {
      base.beds == from.beds and base.is_approved
    } else {
      any revisions.base(_, _, plan_id) returned found {
        plan_id == from.plan_id
          and base.beds == found.beds
          and base.is_approved == (found.status == :approved)
      }
    }
  }

  if not conflicts.has_any_stopped_suiting(from.beds, plants, excluded) { return none }
  if from.status == :approved { return Base { beds: from.beds, is_approved: true } }
  found = revisions.base(edit tx, access.revisions_seen_by(designer.user()), from.plan_id)
  Base { beds: found.beds, is_approved: found.status == :approved }
}

fn revise(
  edit tx: Tx,
  reviser: Reviser,
  plan_id: Int,
  dropped: Plant,
  candidates: [Plant],
) -> PlanReport {
  // What's saved has every bed of the plan, each revised under its own client's exclusions.
  claim before revisions.propose(_, _, revised_id, saved) {
    revised_id == plan_id and any base_if_needed(_, _, from, plants, theirs) returned base {
      revisions.latest(plan_id: plan_id) returned some(from)
        and exclusions.of_plan(plan_id: plan_id) returned theirs
        and substitutes_in returned plants
        and bed.same_ground(from.beds, saved)
        and every at, one in from.beds {
          if base is some(known) {
            second_choice.is_revised(one, saved[at], known, dropped, candidates, plants, theirs)
          } else {
            bed.is_substituted(one, saved[at], dropped, candidates, theirs)
          }
        }
    }
  }

  // No plan is passed over while one of its beds could have a substitute.
  claim if succeeds {
    any base_if_needed(_, _, from, plants, theirs) returned base {
      revisions.latest(plan_id: plan_id) returned some(from)
        and exclusions.of_plan(plan_id: plan_id) returned theirs
        and (result.outcome is :proposed) == any one in from.beds {
          start = if base is some(known) {
            second_choice.reopened(one, known, dropped, plants, theirs)
          } else {
            one
          }

          start.has(dropped.id)
            and any candidate in candidates { choice.suits(candidate, one.light, one.soil, theirs) }
        }
    }
  }

  claim if succeeds {
    (result.outcome is :proposed) == (revisions.propose returned _)
  }

  from = revisions.latest(edit tx, reviser.designer, plan_id)
    else panic("the plan was found by its proposed or approved revision")
  excluded = exclusions.of_plan(edit tx, reviser.designer.user(), plan_id)
  plants = substitutes_in(edit tx, from.beds, candidates)
  base = base_if_needed(edit tx, reviser.designer, from, plants, excluded)

  beds = from.beds
    .filter(one => match base {
      some(known) => second_choice.reopened(one, known, dropped, plants, excluded).has(dropped.id)
      none => one.has(dropped.id)
    })
    .map(one => report_on(one, candidates, excluded))
  if beds.all(report => report.substitute_id is none) {
    left = conflicts_in(from.beds, base, plants, excluded)
    if beds.is_empty() {
      revision_id = from.id
      return PlanReport { plan_id, outcome: :already_proposed, revision_id, beds, conflicts: left }
    }

    return PlanReport { plan_id, outcome: :no_substitute, revision_id: none, beds, conflicts: left }
  }

  revised = revised_beds(from.beds, base, dropped, candidates, plants, excluded)
  left = conflicts_in(revised, base, plants, excluded)
  revision_id = revisions.propose(edit tx, reviser, plan_id, revised)
  PlanReport { plan_id, outcome: :proposed, revision_id, beds, conflicts: left }
}

fn revised_beds(
  beds: [Bed],
  base: Base?,
  dropped: Plant,
  candidates: [Plant],
  plants: Map<PlantId, Plant>,
  excluded: Exclusions,
) -> List<Bed> {
  claim bed.same_ground(beds, result)
  claim if base is some(known) {
    bed.marks_new_patches(beds, result, known.beds)
  } else {
    bed.marks_new_patches(beds, result, [])
  }

  known = base else return beds.map(one => one.substituted(dropped, candidates, excluded))
  beds.map(one => second_choice.revised(one, known, dropped, candidates, plants, excluded))
}

// `base` is from `base_if_needed`. If that's none, the earlier substitutes all suit, and so does
// any that has just been chosen.
fn conflicts_in(
  beds: [Bed],
  base: Base?,
  plants: Map<PlantId, Plant>,
  excluded: Exclusions,
) -> List<Conflict> {
  known = base else return []
  conflicts.of(beds, known.approved_beds(), plants, excluded)
}

fn report_on(affected: Bed, candidates: [Plant], excluded: Exclusions) -> BedReport {
  // The designer is told of the plant that the bed gets, and of each that she preferred to it.
  spec first =
    candidates.find_where(one => choice.suits(one, affected.light, affected.soil, excluded))
  claim result.substitute_id == first.map(at => candidates[at].id)
  claim result.passed_over.map(one => one.plant_id)
    == candidates[..(first else candidates.size)].map(one => one.id)

  chosen = choice.first_suitable(candidates, affected.light, affected.soil, excluded)
  passed_over = candidates[..(chosen else candidates.size)].map(candidate => PassedOver {
    plant_id: candidate.id,
    reason: choice.objection(candidate, affected.light, affected.soil, excluded)
      else panic("it comes before the first that suits"),
  })

  BedReport { name: affected.name, substitute_id: chosen.map(at => candidates[at].id), passed_over }
}
