// Who is calling, and which rows they may reach. A statement takes each table from one of these
// functions, so a handler can't forget whose rows it may touch.

import error
import json { Json }
import keys
import sql { Row }
import server/auth
import server/db { Tx }
import server/http { MaybeStaff, SignedIn, Staff }
import server/tables
import server/verbs { NoDatabase }

// ## Callers

// In order of rank, since the library knows a role by its number.
pub type Role = installer | client | designer | admin
pub Role is Json
pub Role is Row

// The first migration adds this account.
pub const first_admin_id = 1

data TokenOwner is Row { id: Int, role: Role }

// The first admin's token is a setting. Every other is stored, as its hash.
pub fn sign_in(request: http.SignInRequest, admin_token: keys.Key) -> auth.SignIn<Text> {
  proof = auth.verify_key("ADMIN_TOKEN", request.bearer(), admin_token) catch e {
    return auth.key_unavailable(e)
  }

  if proof is not none {
    return auth.by_proof_lookup(proof, _ => :found("{first_admin_id}", Int(Role.admin)))
  }

  auth.by_hash(request.bearer(), hash => {
    owner = Accounts.whole().find_by_token<TokenOwner>("token_hash", hash) else return :unknown
    :found("{owner.id}", Int(owner.role))
  })
}

// Anyone who's signed in. A higher rank doesn't include a lower one's rights: not even the admin
// may approve a plan for its client.
pub check User { pub id: Int, pub role: Role }

fn user_of(caller: SignedIn<Text>) -> User {
  User { id: caller.id.to_int() else panic("sign_in gives a number"), role: Role.all[caller.role] }
}

pub User is verbs.Caller<Text> {
  checks = []
  fn admit(take by: SignedIn<Text>, _given: (), edit _tx: NoDatabase) -> User { user_of(by) }
}

fn id_in_role(caller: SignedIn<Text>, role: Role) -> Int {
  user = user_of(caller)
  if user.role != role { fail error.forbidden() }
  user.id
}

pub check Designer { pub id: Int }

pub Designer is verbs.Caller<Text> {
  checks = ["designer"]
  fn admit(take by: SignedIn<Text>, _given: (), edit _tx: NoDatabase) -> Designer {
    Designer { id: id_in_role(by, :designer) }
  }
}

pub fn Designer.user(self) -> User { User { id: @id, role: :designer } }

pub check Client { pub id: Int }

pub Client is verbs.Caller<Text> {
  checks = ["client"]
  fn admit(take by: SignedIn<Text>, _given: (), edit _tx: NoDatabase) -> Client {
    Client { id: id_in_role(by, :client) }
  }
}

pub fn Client.user(self) -> User { User { id: @id, role: :client } }

// ## Taking turns
// A statement sees whatever has been saved before it. So that what a handler has read is still true
// when it commits, changes to one designer's revisions take turns, across all copies of the server.
// Only the two callers here can write a revision, and each has its turn before its handler starts.

// Waits for any other transaction that has this person's turn, and keeps it until the commit. To
// take two, take the designer's first. It doesn't lock their row, because `admit` also runs ahead
// of a large body, in a transaction that may only read.
fn take_turn(edit tx: Tx, account_id: Int) {
  _ = tx.one<Int>("select 1 from pg_advisory_xact_lock({account_id})")
}

// A designer whose turn it is.
pub check Reviser { pub designer: Designer }

pub Reviser is verbs.Caller<Text> {
  checks = ["designer"]
  fn admit(take by: SignedIn<Text>, _given: (), edit tx: Tx) -> Reviser {
    designer = Designer { id: id_in_role(by, :designer) }
    take_turn(edit tx, designer.id)
    Reviser { designer }
  }
}

// The client of the revision in the path. They have its designer's turn, and their own, which keeps
// their exclusions as they are.
pub check Decider { pub client: Client, designer_id: Int }

data RevisionPath { id: Int }

pub Decider is verbs.Caller<Text> {
  checks = ["client"]
  fn admit(take by: SignedIn<Text>, given: RevisionPath, edit tx: Tx) -> Decider {
    client = Client { id: id_in_role(by, :client) }
    designer_id = error.found(tx.one<Int>("""
      select designer_id from {plans_seen_by(client.user())}
      where id = (select revision.plan_id from {Revisions.rows()} where revision.id = {given.id})
      """))
    take_turn(edit tx, designer_id)
    take_turn(edit tx, client.id)
    Decider { client, designer_id }
  }
}

// ## Accounts

pub type Accounts {}

Accounts is tables.Shared {
  name = "account"
  fixed = ["role"]
}

pub fn accounts_for_admin(_: Staff<Text>) -> sql.Writable<Accounts, sql.Everyone> {
  Accounts.rows()
}

// A designer looks people up to put them on a plan.
pub fn directory(_: Designer) -> sql.Rows<Accounts> { Accounts.rows().read_only() }

// ## The catalog

pub type Plants {}

Plants is tables.Shared {
  name = "plant"
  fixed = ["name"]
}

pub fn plants() -> sql.Rows<Plants> { Plants.rows().read_only() }

pub fn plants_to_change(_: Designer) -> sql.Writable<Plants, sql.Everyone> { Plants.rows() }

// This is for the server itself, as it starts.
pub fn plants_to_rekey() -> sql.Writable<Plants, sql.Everyone> { Plants.rows() }

// ## Plans

pub type Plans {}

Plans is tables.Shared {
  name = "plan"
  fixed = ["designer_id", "client_id"]
}

pub fn plans_seen_by(user: User) -> sql.Rows<Plans> {
  Plans.rows()
    .where(match user.role {
      :designer => "designer_id = {user.id}"
      :client => "client_id = {user.id}"
      :installer => "installer_id = {user.id}"
      :admin => "false"
    })
    .read_only()
}

pub fn plans_by(designer: Designer) -> sql.Writable<Plans, sql.Everyone> {
  Plans.rows().restrict_to("designer_id = {designer.id}")
}

// ## Revisions

pub type Revisions {}

Revisions is tables.Shared {
  name = "revision"
  fixed = ["plan_id", "layout", "plant_ids"]
}

// An installer sees only what's approved, and so can't order from anything else.
pub fn revisions_seen_by(user: User) -> sql.Rows<Revisions> {
  rows =
    Revisions.rows().where("plan_id in (select plan.id from {plans_seen_by(user)})").read_only()
  if user.role == :installer { rows.where("status = 'approved'") } else { rows }
}

// A designer can make a proposal or take it back. She can't approve one, or touch what's approved.
pub fn proposals_by(reviser: Reviser) -> sql.Writable<Revisions, sql.Everyone> {
  Revisions.rows()
    .restrict_to("plan_id in (select plan.id from {plans_by(reviser.designer)})")
    .restrict_to(
      "status = 'proposed'",
      after_write: "status in ('proposed', 'superseded', 'withdrawn')",
    )
}

fn revisions_in_turn(decider: Decider) -> sql.Writable<Revisions, sql.Everyone> {
  plans = plans_seen_by(decider.client.user()).where("designer_id = {decider.designer_id}")
  Revisions.rows().restrict_to("plan_id in (select plan.id from {plans})")
}

// A client decides on a proposal, and rejecting one may propose its plan's drawing again. Only
// this can approve, so package.stet and a claim in main.stet say who may call it. It's apart from
// `revisions_in_turn` so that `proposals_to_split` can use that without being one of those callers.
pub fn revisions_to_decide(decider: Decider) -> sql.Writable<Revisions, sql.Everyone> {
  revisions_in_turn(decider)
}

// A client who decides on some beds puts a part of the proposal in its place.
pub fn proposals_to_split(decider: Decider) -> sql.Writable<Revisions, sql.Everyone> {
  revisions_in_turn(decider)
    .restrict_to("status = 'proposed'", after_write: "status in ('proposed', 'superseded')")
}

// ## Exclusions

pub type ExclusionLists {}

ExclusionLists is tables.Shared {
  name = "exclusions"
  fixed = ["client_id"]
}

pub fn exclusions_seen_by(user: User) -> sql.Rows<ExclusionLists> {
  ExclusionLists.rows()
    .where(match user.role {
      :designer => "client_id in (select plan.client_id from {plans_seen_by(user)})"
      :client => "client_id = {user.id}"
      :installer | :admin => "false"
    })
    .read_only()
}

pub fn own_exclusions(edit tx: Tx, client: Client) -> sql.Writable<ExclusionLists, sql.Everyone> {
  take_turn(edit tx, client.id)
  ExclusionLists.rows().restrict_to("client_id = {client.id}")
}
