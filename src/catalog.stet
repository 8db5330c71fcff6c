// The routes for the catalog of plants, which designers keep and everyone reads.
import error
import json { Json }
import sql { Row }
import server/db { Page, Tx }
import server/http { Created, SignedIn }
import server/owned
import server/verbs { Verbs }
import ./access { Designer }
import ./plant { Light, NewName, Plant, PlantId, Soil, Spacing, Trait }

pub fn add_routes(edit router: http.Router<Text>) {
  router.read("GET /plants", list_plants)
  router.change("POST /plants", add_plant)
  router.change("PATCH /plants/:id", change_plant)
}

fn list_plants(_: SignedIn<Text>, paging: owned.Wanted<100>) -> Page<Plant> {
  db.page<Plant>(access.plants(), "id", paging.page())
}

// `traits` has no default, so that a toxic plant can't pass for harmless by an oversight.
data NewPlant is Json {
  name: NewName,
  spacing_cm: Spacing,
  lights: Set<Light>,
  soils: Set<Soil>,
  traits: Set<Trait>,
  is_available: Bool = true,
}

data Added is Json { id: PlantId }

fn add_plant(designer: Designer, edit tx: Tx, new: NewPlant) -> Created<Added> {
  id = tx.execute_one<PlantId>("""
    insert into {access.plants_to_change(designer)}
      (name, name_key, spacing_cm, lights, soils, traits, is_available)
    values ({new.name}, {plant.name_key(new.name)}, {new.spacing_cm}, {new.lights}::text[],
      {new.soils}::text[], {new.traits}::text[], {new.is_available})
    on conflict (name_key) do nothing returning id
    """)
    else fail error.conflict("The catalog has a plant of that name.", code: "name_taken")
  Created(Added { id })
}

data Keyed is Row { id: Int, name: Text, name_key: Text }

// Runs at startup, since an earlier build may have made its keys another way, and SQL can't make
// them. Where twins come to the same key, one of them holding it is enough to keep the name taken.
pub fn update_name_keys() {
  var stale = List<(Int, Text)>()
  db.each_batch<Keyed>("select id, name, name_key from {access.plants()} order by id", batch => {
    for saved in batch {
      key = plant.name_key(saved.name)
      if key != saved.name_key { stale.push((saved.id, key)) }
    }
  })

  if stale.is_empty() { return }
  db.transaction(tx => {
    for (id, key) in stale {
      tx.execute("""
        update {access.plants_to_rekey()} set name_key = {key}
        where id = {id}
          and not exists (select 1 from {access.plants()} twin where twin.name_key = {key})
        """)
    }
  })
}

// The name isn't here. Clients approve and exclude a plant by it, so it has to stay that plant's.
data Facts is Json, Row {
  spacing_cm: Spacing,
  lights: Set<Light>,
  soils: Set<Soil>,
  traits: Set<Trait>,
  is_available: Bool,
}

data Editable is Row { id: Int, facts: Facts }

fn change_plant(designer: Designer, edit tx: Tx, id: Int, changes: http.Patch<Facts>) {
  plants = access.plants_to_change(designer)
  current = error.found(tx.find_for_update<Editable>(plants, id))
  tx.save(plants, current, Editable { id, facts: changes.applied_to(current.facts) })
}

// The plants that one request needs.
pub type Found { pub readonly by_id: Map<PlantId, Plant> }
  claim every id, found in @by_id { found.id == id }

pub fn Found.get(self, id: PlantId) -> read Plant {
  @by_id.get(id) else panic("this plant's id was passed to look_up")
}

// Fails with 400 unless each id is a plant's.
pub fn look_up(edit tx: Tx, ids: [PlantId]) -> Found {
  plants = tx.all<Plant>("select * from {access.plants()} where id = any({ids})")
  by_id = Map.of(plants, found => (found.id, copy found))
  if ids.first_where(id => not by_id.has(id)) is some(missing) {
    fail error.bad_request("There's no plant {Int(missing)}.", code: "unknown_plant")
  }

  Found { by_id }
}
