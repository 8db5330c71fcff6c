// The routes that decide on a proposal, whole or bed by bed. Each names a revision and not a plan,
// so a client can't accept something that took the place of what they were looking at.
import error
import json { Json }
import sql
import server/db { Tx }
import server/http { Later }
import server/verbs { Verbs }
import ./access { Decider, Reviser, Revisions, User }
import ./named_beds
import ./proposals
import ./revisions { Revision, Status }
import ./stray { NoBody }

pub fn add_routes(edit router: http.Router<Text>) {
  router.change("POST /revisions/:id/accept", accept_whole)
  router.change("POST /revisions/:id/reject", reject_whole)
  router.change("POST /revisions/:id/withdraw", withdraw_whole)

  // There's room for the longest names of all of a plan's beds, however they're escaped.
  router.with(http.Options { max_body: 256 << 10 }, by_bed => {
    by_bed.change("POST /revisions/:id/beds/accept", accept_beds)
    by_bed.change("POST /revisions/:id/beds/reject", reject_beds)
    by_bed.change("POST /revisions/:id/beds/withdraw", withdraw_beds)
  })
}

// Whoever turns a proposal down: its client, who rejects it, or its designer, who withdraws it. The
// two share all but their handlers, since a handler's first parameter says who may call its route.
type Objector = client(Decider) | designer(Reviser)

fn Objector.user(self) -> User {
  match self {
    :client(decider) => decider.client.user()
    :designer(reviser) => reviser.designer.user()
  }
}

// ## The whole proposal

// The body is only read to refuse one. That has to come after the refusal of someone else's
// revision or a closed one, and before a conflict's.
fn whole_proposal(edit tx: Tx, user: User, id: Int, body: Later<NoBody>) -> Revision {
  proposal = proposals.find_open(edit tx, user, id)
  _ = body.read()
  proposal
}

fn accept_whole(decider: Decider, edit tx: Tx, id: Int, body: Later<NoBody>) {
  proposal = whole_proposal(edit tx, decider.client.user(), id, body)
  approve_if_suited(edit tx, decider, proposal, id)
}

// `shown_id` is the revision that the client named. `proposal` may be a part of it.
fn approve_if_suited(edit tx: Tx, decider: Decider, proposal: Revision, shown_id: Int) {
  if not proposals.conflicts_of(edit tx, decider.client.user(), proposal).is_empty() {
    fail error.conflict(
      "A substitute no longer suits. See /revisions/{shown_id}/conflicts.",
      code: "unsuitable_substitute",
    )
  }

  approve(edit tx, decider, proposal)
}

fn approve(edit tx: Tx, decider: Decider, proposal: Revision) {
  own = access.revisions_to_decide(decider)
  tx.execute("""
    update {own} set status = 'retired' where plan_id = {proposal.plan_id} and status = 'approved'
    """)
  tx.must_change("""
    update {own} set status = 'approved', accepted_by = {decider.client.id}, accepted_at = now()
    where id = {proposal.id}
    """)
}

fn reject_whole(decider: Decider, edit tx: Tx, id: Int, body: Later<NoBody>) {
  proposal = whole_proposal(edit tx, decider.client.user(), id, body)
  turn_down(edit tx, :client(decider), proposal)
}

fn withdraw_whole(reviser: Reviser, edit tx: Tx, id: Int, body: Later<NoBody>) {
  proposal = whole_proposal(edit tx, reviser.designer.user(), id, body)
  turn_down(edit tx, :designer(reviser), proposal)
}

fn turn_down(edit tx: Tx, by: Objector, proposal: Revision) {
  (own, ending) = match by {
    :client(decider) => (access.revisions_to_decide(decider), Status.rejected)
    :designer(reviser) => (access.proposals_by(reviser), Status.withdrawn)
  }

  tx.must_change("update {own} set status = {ending} where id = {proposal.id}")
  restore_drawing(edit tx, by.user(), own, proposal.plan_id)
}

// Follows a proposal's being turned down. If the plan's base is superseded, it's a drawing that
// only substitutions or swaps took the place of, so nobody has decided on it yet.
fn restore_drawing(
  edit tx: Tx,
  user: User,
  own: sql.Writable<Revisions, sql.Everyone>,
  plan_id: Int,
) {
  seen = access.revisions_seen_by(user)
  base = revisions.base(edit tx, seen, plan_id)
  if base.status == :superseded { revisions.propose_again(edit tx, own, seen, base) }
}

// ## Bed by bed

data NamedBeds is Json { beds: List<Text> }

// Returns the names that were sent, or fails with 400 unless each is a changed bed's, given once.
fn read_names(body: Later<NamedBeds>, base: Revision, proposal: Revision) -> List<Text> {
  named = body.read().beds
  if named.is_empty() {
    fail error.bad_request("Name at least one bed.", code: "no_beds")
  }

  wrong = named_beds.wrong_name(base.beds, proposal.beds, named) else return named
  fail match wrong {
    :unknown_bed => error.bad_request("The plan has no bed of that name.", code: "unknown_bed")
    :unchanged_bed => error.bad_request("A named bed isn't changed.", code: "unchanged_bed")
    :duplicate_bed => error.bad_request("A bed is named twice.", code: "duplicate_bed")
  }
}

data Standing { approved_id: Int?, proposed_id: Int? }
Standing is Json { writes_null = true }

fn standing(edit tx: Tx, user: User, plan_id: Int) -> Standing {
  seen = access.revisions_seen_by(user)
  Standing {
    approved_id: revisions.current_id(edit tx, seen, plan_id, :approved),
    proposed_id: revisions.current_id(edit tx, seen, plan_id, :proposed),
  }
}

fn accept_beds(decider: Decider, edit tx: Tx, id: Int, body: Later<NamedBeds>) -> Standing {
  claim before approve(_, _, approved) {
    any read_names(_, base, shown) returned named {
      base.status == :approved
        and approved.plan_id == shown.plan_id
        and named_beds.approves_only(approved.beds, base.beds, shown.beds, named)
    }
  }

  // The other changed beds are left waiting, beside what has just been approved.
  claim if succeeds {
    any read_names(_, base, shown) returned named {
      any approve(_, _, approved) returned _ {
        if named_beds.is_any_left(base.beds, shown.beds, named) {
          (last revisions.propose_part returned rest
            and named_beds.is_rest(rest.beds, approved.beds, shown.beds, named))
        } else {
          approved == shown and revisions.propose_part never called
        }
      }
    }
  }

  user = decider.client.user()
  proposal = proposals.find_open(edit tx, user, id)
  base = proposals.base_of(edit tx, user, proposal)
  if base.status != :approved {
    fail error.conflict("A plan is first accepted whole.", code: "not_approved")
  }

  named = read_names(body, base, proposal)
  if named_beds.names_every_change(base.beds, proposal.beds, named) {
    approve_if_suited(edit tx, decider, proposal, id)
  } else {
    // The named beds become a proposal of their own, which is checked and approved like any other.
    // If it has a conflict, the failure rolls all of this back.
    own = access.proposals_to_split(decider)
    beds = named_beds.accepted(base.beds, proposal.beds, named)
    approve_if_suited(edit tx, decider, revisions.propose_part(edit tx, own, proposal, beds), id)
    rest = named_beds.left_waiting(beds, proposal.beds, named)
    _ = revisions.propose_part(edit tx, own, proposal, rest)
  }

  standing(edit tx, user, proposal.plan_id)
}

fn reject_beds(decider: Decider, edit tx: Tx, id: Int, body: Later<NamedBeds>) -> Standing {
  claim if succeeds { turn_down_beds(id: id) returned result }

  turn_down_beds(edit tx, :client(decider), id, body)
}

fn withdraw_beds(reviser: Reviser, edit tx: Tx, id: Int, body: Later<NamedBeds>) -> Standing {
  claim if succeeds { turn_down_beds(id: id) returned result }

  turn_down_beds(edit tx, :designer(reviser), id, body)
}

fn turn_down_beds(edit tx: Tx, by: Objector, id: Int, body: Later<NamedBeds>) -> Standing {
  claim approve never called

  // The whole proposal is only turned down if no other changed bed is left to wait.
  claim if succeeds {
    any read_names(_, base, shown) returned named {
      if named_beds.is_any_left(base.beds, shown.beds, named) {
        turn_down never called
          and (last revisions.propose_part returned rest
            and named_beds.is_rest(rest.beds, base.beds, shown.beds, named))
      } else {
        proposals.find_open(id: id) returned shown
          and turn_down(proposal: shown) returned _
          and revisions.propose_part never called
      }
    }
  }

  user = by.user()
  proposal = proposals.find_open(edit tx, user, id)
  base = proposals.base_of(edit tx, user, proposal)
  named = read_names(body, base, proposal)
  if named_beds.names_every_change(base.beds, proposal.beds, named) {
    turn_down(edit tx, by, proposal)
  } else {
    own = match by {
      :client(decider) => access.proposals_to_split(decider)
      :designer(reviser) => access.proposals_by(reviser)
    }

    rest = named_beds.left_waiting(base.beds, proposal.beds, named)
    _ = revisions.propose_part(edit tx, own, proposal, rest)
  }

  standing(edit tx, user, proposal.plan_id)
}
