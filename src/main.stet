// An HTTP service that replaces an unavailable plant across a designer's planting plans. Any number
// of copies can share the database. NOTES.md has the rules that must always hold.

import cores
import keys
import settings
import system
import server/config
import server/db { Db, Tx }
import server/http
import ./access { Role }
import ./accounts
import ./database
import ./installers
import ./substitutions
import ./swaps
import ./exclusions
import ./decisions
import ./plans
import ./proposals
import ./catalog
import ./bed
import ./revisions
import ./request_order

// No route approves a revision unless the same transaction has found no conflict in it.
claim before decisions.approve(_, _, proposal) inside db.change {
  any proposals.conflicts_of(_, _, checked) returned found {
    checked == proposal and found.is_empty()
  }
}

claim never uses access.revisions_to_decide except [decisions.approve, decisions.turn_down]

claim never uses decisions.approve except [decisions.accept_whole, decisions.accept_beds]

// No route proposes other beds or areas for a plan, or passes a new patch off as one that was
// drawn or approved, unless the plan is new or has never been approved.
claim before revisions.propose(_, _, id, beds) inside db.change {
  (any plans.insert_plan(_, _, _) returned new_id { new_id == id })
    or revisions.current(plan_id: id, status: :approved) returned none
    or any revisions.latest(_, _, read_id) returned some(from) {
      read_id == id
        and bed.same_ground(from.beds, beds)
        and (bed.marks_new_patches(from.beds, beds, [])
          or any substitutions.base_if_needed(_, _, of, _, _) returned some(base) {
            of == from and bed.marks_new_patches(from.beds, beds, base.beds)
          })
    }
}

// The only revision that's ever proposed again is a plan's base, and never one that was decided on.
claim before revisions.propose_again(_, _, _, closed) inside db.change {
  closed.status == :superseded and any revisions.base(_, _, _) returned found { found == closed }
}

// Beds are named in an open proposal, and judged against its own plan's base.
claim before decisions.read_names(_, base, proposal) inside db.change {
  proposal.status == :proposed
    and revisions.find returned some(proposal)
    and revisions.base(plan_id: proposal.plan_id) returned base
}

// A part of a proposal has nothing new. Each of its beds is that proposal's or its base's.
claim before revisions.propose_part(_, _, whole, beds) inside db.change {
  any decisions.read_names(_, base, shown) returned _ {
    shown == whole
      and beds.size == whole.beds.size
      and base.beds.size == beds.size
      and every at, one in beds { one == whole.beds[at] or one == base.beds[at] }
  }
}

claim never uses revisions.replace_proposal except [revisions.propose, revisions.propose_part]

claim never uses access.proposals_by except [
  revisions.propose,
  decisions.turn_down,
  decisions.turn_down_beds,
]

claim never uses access.proposals_to_split except [decisions.accept_beds, decisions.turn_down_beds]

claim never uses access.plants_to_rekey except [catalog.update_name_keys]

fn add_routes(edit router: http.Router<Text>) {
  accounts.add_routes(edit router)
  catalog.add_routes(edit router)
  plans.add_routes(edit router)
  proposals.add_routes(edit router)
  decisions.add_routes(edit router)
  exclusions.add_routes(edit router)
  substitutions.add_routes(edit router)
  swaps.add_routes(edit router)
  installers.add_routes(edit router)
  router.health("/healthz", () => true)
}

// HOSTS lists the names that the server answers to, and DATABASE_URL names the database.
fn main() {
  system.private_file_modes()  // so that this machine's other users can't read what it saves
  host = settings.host("HOST") else "127.0.0.1"
  port = settings.port("PORT") else 8080
  admin_token = Keys.get("ADMIN_TOKEN") else fail config.invalid("ADMIN_TOKEN", "it isn't set")
  if not keys.has_min_size(admin_token, 16) {
    fail config.invalid("ADMIN_TOKEN", "it's under 16 bytes, so it could be guessed")
  }

  http_config = http.Config { max_body: 65_536, staff_role: Int(Role.admin) }

  // Check the settings first, since a migration can't be undone.
  http_config.validate(host)

  // Writes take turns by the locks in access.stet. If they were serializable instead, a long
  // substitution would have to start again whenever anyone else saved a plan.
  var opened = db.open_from_settings(db.all_read_committed())
  opened.migrate<database.Migrations>()
  with Db = opened { catalog.update_name_keys() }

  // Up to four cores serve requests. They share what's created above, and the database's
  // connections. Each has its own copy of anything that's created inside this call.
  cores.each(config.core_count(port), _ => {
    with Db = opened {
      http.serve(
        host,
        port,
        http_config,
        request => access.sign_in(request, admin_token),
        http.json_errors,
        add_routes,
        order: request_order.RequestOrder {},
      )
    }
  })
}
