// The routes for a client's exclusions. Only the client sets them, and their designers read them.
import error
import json { Json }
import server/db { Tx }
import server/http
import server/verbs { Verbs }
import ./access { Client, Designer, User }
import ./catalog
import ./choice { Exclusions }
import ./plans
import ./plant { PlantId, Trait }

pub fn add_routes(edit router: http.Router<Text>) {
  router.query("GET /exclusions", show_own)
  router.change("PUT /exclusions", replace_own)
  router.query("GET /plans/:id/exclusions", show_for_plan)
}

// Returns what the client of a plan excludes. It's for that client or the plan's designer, and
// fails for anyone else, so that rows which can't be seen are never taken for no exclusions.
pub fn of_plan(edit tx: Tx, user: User, plan_id: Int) -> Exclusions {
  plan = plans.find(edit tx, user, plan_id)
  if user.id != plan.client_id and user.id != plan.designer_id { fail error.forbidden() }
  of_client(edit tx, user, plan.client_id)
}

fn of_client(edit tx: Tx, user: User, client_id: Int) -> Exclusions {
  tx.one<Exclusions>(
    "select * from {access.exclusions_seen_by(user)} where client_id = {client_id}"
  ) else Exclusions { plant_ids: [], traits: [] }
}

fn show_own(client: Client, edit tx: Tx) -> Exclusions {
  of_client(edit tx, client.user(), client.id)
}

fn show_for_plan(designer: Designer, edit tx: Tx, id: Int) -> Exclusions {
  of_plan(edit tx, designer.user(), id)
}

data NewExclusions is Json { plant_ids: Set<PlantId>, traits: Set<Trait> }

fn replace_own(client: Client, edit tx: Tx, new: NewExclusions) {
  _ = catalog.look_up(edit tx, new.plant_ids.keys())
  own = access.own_exclusions(edit tx, client)
  tx.execute("""
    insert into {own} (client_id, plant_ids, traits)
    values ({client.id}, {new.plant_ids}::bigint[], {new.traits}::text[])
    on conflict (client_id) do update set plant_ids = excluded.plant_ids, traits = excluded.traits
    """)
}
