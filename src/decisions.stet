// The routes that end a proposal. Each names a revision and not a plan, so a client can't accept
// something that took the place of what they were looking at.
import error
import json { Json }
import sql
import server/db { Tx }
import server/http { Later }
import server/verbs { Verbs }
import ./access { Decider, Reviser, Revisions, User }
import ./named_beds
import ./proposals
import ./revisions { Revision }
import ./stray { NoBody }

pub fn add_routes(edit router: http.Router<Text>) {
  router.change("POST /revisions/:id/accept", accept_whole)
  router.change("POST /revisions/:id/reject", reject_whole)
  router.change("POST /revisions/:id/withdraw", withdraw_whole)

  // There's room for the longest names of all of a plan's beds, however they're escaped.
  router.with(http.Options { max_body: 256 << 10 }, by_bed => {
    by_bed.change("POST /revisions/:id/beds/accept", accept_beds)
    by_bed.change("POST /revisions/:id/beds/reject", reject_beds)
    by_bed.change("POST /revisions/:id/beds/withdraw", withdraw_beds)
  })
}

fn accept_whole(decider: Decider, edit tx: Tx, id: Int, body: Later<NoBody>) {
  proposal = proposals.find_open(edit tx, decider.client.user(), id)
  _ = body.read()
  approve_if_suited(edit tx, decider, proposal, id)
}

// `shown_id` is the revision that the client named. `proposal` may be a part of it.
fn approve_if_suited(edit tx: Tx, decider: Decider, proposal: Revision, shown_id: Int) {
  if not proposals.conflicts_of(edit tx, decider.client.user(), proposal).is_empty() {
    fail error.conflict(
      "A substitute no longer suits. See /revisions/{shown_id}/conflicts.",
      code: "unsuitable_substitute",
    )
  }

  approve(edit tx, decider, proposal)
}

fn approve(edit tx: Tx, decider: Decider, proposal: Revision) {
  own = access.revisions_to_decide(decider)
  tx.execute("""
    update {own} set status = 'retired' where plan_id = {proposal.plan_id} and status = 'approved'
    """)
  tx.must_change("""
    update {own} set status = 'approved', accepted_by = {decider.client.id}, accepted_at = now()
    where id = {proposal.id}
    """)
}

fn reject_whole(decider: Decider, edit tx: Tx, id: Int, body: Later<NoBody>) {
  proposal = proposals.find_open(edit tx, decider.client.user(), id)
  _ = body.read()
  reject(edit tx, decider, proposal)
}

fn reject(edit tx: Tx, decider: Decider, proposal: Revision) {
  own = access.revisions_to_decide(decider)
  tx.must_change("update {own} set status = 'rejected' where id = {proposal.id}")
  restore_drawing(edit tx, decider.client.user(), own, proposal.plan_id)
}

fn withdraw_whole(reviser: Reviser, edit tx: Tx, id: Int, body: Later<NoBody>) {
  proposal = proposals.find_open(edit tx, reviser.designer.user(), id)
  _ = body.read()
  withdraw(edit tx, reviser, proposal)
}

fn withdraw(edit tx: Tx, reviser: Reviser, proposal: Revision) {
  own = access.proposals_by(reviser)
  tx.must_change("update {own} set status = 'withdrawn' where id = {proposal.id}")
  restore_drawing(edit tx, reviser.designer.user(), own, proposal.plan_id)
}

// Follows a proposal's being turned down. If the plan's base is superseded, it's a drawing that
// only substitutions or swaps took the place of, so nobody has decided on it yet.
fn restore_drawing(
  edit tx: Tx,
  user: User,
  own: sql.Writable<Revisions, sql.Everyone>,
  plan_id: Int,
) {
  seen = access.revisions_seen_by(user)
  base = revisions.base(edit tx, seen, plan_id)
  if base.status == :superseded { revisions.propose_again(edit tx, own, seen, base) }
}

// ## Bed by bed

data NamedBeds is Json { beds: List<Text> }

// Returns the names that were sent, or fails with 400 unless each is a changed bed's, given once.
fn read_names(body: Later<NamedBeds>, base: Revision, proposal: Revision) -> List<Text> {
  named = body.read().beds
  if named.is_empty() {
    fail error.bad_request("Name at least one bed.", code: "no_beds")
  }

  wrong = named_beds.wrong_name(base.beds, proposal.beds, named) else return named
  fail match wrong {
    :unknown_bed => error.bad_request("The plan has no bed of that name.", code: "unknown_bed")
    :unchanged_bed => error.bad_request("A named bed isn't changed.", code: "unchanged_bed")
    :duplicate_bed => error.bad_request("A bed is named twice.", code: "duplicate_bed")
  }
}

data Standing { approved_id: Int?, proposed_id: Int? }
Standing is Json { writes_null = true }

fn standing(edit tx: Tx, user: User, plan_id: Int) -> Standing {
  seen = access.revisions_seen_by(user)
  Standing {
    approved_id: revisions.current_id(edit tx, seen, plan_id, :approved),
    proposed_id: revisions.current_id(edit tx, seen, plan_id, :proposed),
  }
}

fn accept_beds(decider: Decider, edit tx: Tx, id: Int, body: Later<NamedBeds>) -> Standing {
  claim before approve(_, _, approved) {
    any read_names(_, base, shown) returned named {
      base.status == :approved
        and approved.plan_id == shown.plan_id
        and named_beds.approves_only(approved.beds, base.beds, shown.beds, named)
    }
  }

  // The other changed beds are left waiting, beside what has just been approved.
  claim if succeeds {
    any read_names(_, base, shown) returned named {
      any approve(_, _, approved) returned _ {
        if named_beds.is_any_left(base.beds, shown.beds, named) {
          (last revisions.propose_part returned rest
            and named_beds.is_rest(rest.beds, approved.beds, shown.beds, named))
        } else {
          approved == shown and revisions.propose_part never called
        }
      }
    }
  }

  user = decider.client.user()
  proposal = proposals.find_open(edit tx, user, id)
  base = proposals.base_of(edit tx, user, proposal)
  if base.status != :approved {
    fail error.conflict("A plan is first accepted whole.", code: "not_approved")
  }

  named = read_names(body, base, proposal)
  if named_beds.names_every_change(base.beds, proposal.beds, named) {
    approve_if_suited(edit tx, decider, proposal, id)
  } else {
    // The named beds become a proposal of their own, which is checked and approved like any other.
    // If it has a conflict, the failure rolls all of this back.
    own = access.proposals_to_split(decider)
    beds = named_beds.accepted(base.beds, proposal.beds, named)
    approve_if_suited(edit tx, decider, revisions.propose_part(edit tx, own, proposal, beds), id)
    rest = named_beds.left_waiting(beds, proposal.beds, named)
    _ = revisions.propose_part(edit tx, own, proposal, rest)
  }

  standing(edit tx, user, proposal.plan_id)
}

fn reject_beds(decider: Decider, edit tx: Tx, id: Int, body: Later<NamedBeds>) -> Standing {
  claim approve never called

  // The whole proposal is only rejected if no other changed bed is left to wait.
  claim if succeeds {
    any read_names(_, base, shown) returned named {
      if named_beds.is_any_left(base.beds, shown.beds, named) {
        reject never called
          and (last revisions.propose_part returned rest
            and named_beds.is_rest(rest.beds, base.beds, shown.beds, named))
      } else {
        proposals.find_open(id: id) returned shown
          and reject(proposal: shown) returned _
          and revisions.propose_part never called
      }
    }
  }

  user = decider.client.user()
  proposal = proposals.find_open(edit tx, user, id)
  base = proposals.base_of(edit tx, user, proposal)
  named = read_names(body, base, proposal)
  if named_beds.names_every_change(base.beds, proposal.beds, named) {
    reject(edit tx, decider, proposal)
  } else {
    rest = named_beds.left_waiting(base.beds, proposal.beds, named)
    _ = revisions.propose_part(edit tx, access.proposals_to_split(decider), proposal, rest)
  }

  standing(edit tx, user, proposal.plan_id)
}

fn withdraw_beds(reviser: Reviser, edit tx: Tx, id: Int, body: Later<NamedBeds>) -> Standing {
  claim approve never called

  // The whole proposal is only withdrawn if no other changed bed is left to wait.
  claim if succeeds {
    any read_names(_, base, shown) returned named {
      if named_beds.is_any_left(base.beds, shown.beds, named) {
        withdraw never called
          and (last revisions.propose_part returned rest
            and named_beds.is_rest(rest.beds, base.beds, shown.beds, named))
      } else {
        proposals.find_open(id: id) returned shown
          and withdraw(proposal: shown) returned _
          and revisions.propose_part never called
      }
    }
  }

  user = reviser.designer.user()
  proposal = proposals.find_open(edit tx, user, id)
  base = proposals.base_of(edit tx, user, proposal)
  named = read_names(body, base, proposal)
  if named_beds.names_every_change(base.beds, proposal.beds, named) {
    withdraw(edit tx, reviser, proposal)
  } else {
    rest = named_beds.left_waiting(base.beds, proposal.beds, named)
    _ = revisions.propose_part(edit tx, access.proposals_by(reviser), proposal, rest)
  }

  standing(edit tx, user, proposal.plan_id)
}
