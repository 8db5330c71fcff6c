// The routes that give a plan its installer, and show what's to be planted.
import error
import json { Json }
import server/db { Tx }
import server/http
import server/verbs { Verbs }
import ./access { Designer, User }
import ./accounts
import ./plans
import ./plant_list
import ./revisions
import ./stray { NoBody }

pub fn add_routes(edit router: http.Router<Text>) {
  router.change("PUT /plans/:id/installer", assign)
  router.change("DELETE /plans/:id/installer", dismiss)
  router.query("GET /plans/:id/plant-list", show_plant_list)
}

data Assignment is Json { installer_id: Int }

fn assign(designer: Designer, edit tx: Tx, id: Int, new: Assignment) {
  accounts.check_role(edit tx, designer, new.installer_id, :installer)
  tx.must_change(
    "update {access.plans_by(designer)} set installer_id = {new.installer_id} where id = {id}"
  )
}

fn dismiss(designer: Designer, edit tx: Tx, id: Int, _: NoBody) {
  tx.must_change("update {access.plans_by(designer)} set installer_id = null where id = {id}")
}

data PlantList is Json { revision_id: Int, plants: List<plant_list.Line> }

fn show_plant_list(user: User, edit tx: Tx, id: Int) -> PlantList {
  // The list is of the plan's approved revision, whoever asks.
  claim if succeeds {
    any revisions.current(_, _, plan_id, status) returned some(listed) {
      plan_id == id
        and status == :approved
        and result.revision_id == listed.id
        and plant_list.is_list_of(result.plants, listed.beds)
    }
  }

  plans.check_visible(edit tx, user, id)
  approved = revisions.current(edit tx, access.revisions_seen_by(user), id, :approved)
    else fail error.conflict("The client hasn't approved this plan yet.", code: "not_approved")
  PlantList { revision_id: approved.id, plants: plant_list.of(approved.beds) }
}
