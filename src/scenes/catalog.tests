// The catalog of plants.
import json
import keys
import sql
import tasks
import unicode
import server/db { Schema }
import server/scenarios { anonymous, kill, start, wait }
import ../database
import ./helpers {
  Person, add_person, admin, bed, hold_up_writes, is_saved, plant_json, practice, secrets, sign_in,
  with_saved_data, with_server, with_token,
}

with scenarios
with Keys, keys.KeyChecks = secrets()

test "designers keep the catalog, and clients read it" {
  with_server(() => {
    (dana, cleo) = (add_person("dana", :designer), add_person("cleo", :client))
    id = dana.add_plant(plant_json("Daphne", 100, traits: [:toxic]))
    expect dana.api.patch("/plants/{id}", `{"is_available":false}`).status() == 204
    expect cleo.api.patch("/plants/{id}", `{"is_available":true}`).status() == 403
    for other in [cleo.api, add_person("ivan", :installer).api, admin()] {
      expect other.post("/plants", plant_json("Box", 50)).status() == 403
    }

    for stranger in [anonymous(), with_token("eve", "0".repeat(64))] {
      expect stranger.post("/plants", plant_json("Box", 50)).status() == 401
    }

    listed = cleo.api.get("/plants")
    expect listed.int_at("items.size") == 1
    expect listed.json_at("items.0.is_available") == "false"
    expect listed.json_at("items.0.traits") == `["toxic"]`
  })
}

test "a plant can be corrected to several lights, soils and traits" {
  with_server(() => {
    dana = add_person("dana", :designer)
    path = "/plants/{dana.add_plant(plant_json("Daphne", 100))}"
    for (field, values) in [
      ("lights", `["part_shade","full_sun"]`),
      ("soils", `["sand","chalk"]`),
      ("traits", `["toxic","thorny"]`),
    ] {
      expect dana.api.patch(path, "\{\"{field}\":{values}}").status() == 204
      expect dana.api.get("/plants").json_at("items.0.{field}") == values
    }
  })
}

test "a plant needs a name of its own, a spacing and known traits" {
  with_server(() => {
    dana = add_person("dana", :designer)
    id = dana.add_plant(plant_json("Daphne", 100))
    expect dana.api.post("/plants", plant_json(" daphne", 50)).text_at("code") == "name_taken"
    expect dana.api.post("/plants", plant_json(" ", 50)).status() == 400
    expect dana.api.post("/plants", plant_json("Box", 0)).status() == 400
    expect dana.api.patch("/plants/{id}", `{"traits":["Toxic"]}`).status() == 400
    expect dana.api.patch("/plants/{id}", `{"name":"Yew"}`).status() == 400
    expect dana.api.patch("/plants/99", `{"spacing_cm":5}`).status() == 404
  })
}

// ## Names

// Returns the status, and the code if it's a 409.
fn Person.try_name(self, name: Str) -> Text {
  reply = @api.post("/plants", plant_json(name, 50))
  if reply.status() == 409 { "409 {reply.text_at("code")}" } else { "{reply.status()}" }
}

test "other spaces or invisible characters don't make a new name, or a name at all" {
  with_server(() => {
    dana = add_person("dana", :designer)
    expect dana.try_name("Taxus baccata") == "201"
    for twin in [
      "Taxus  baccata",
      "Taxus\u{a0}baccata",
      "Taxus baccata\u{200b}",
      "Taxus bac\u{ad}cata",
    ] {
      expect dana.try_name(twin) == "409 name_taken"
    }

    expect dana.try_name("Taxusbaccata") == "201"
    expect dana.try_name("T\u{430}xus baccata") == "201"  // with a Cyrillic letter
    for blank in ["\u{200b}", "\u{200b} \u{200b}"] { expect dana.try_name(blank) == "400" }
  })
}

test "a name with a tab or a mark of direction is malformed, even if it's otherwise taken" {
  with_server(() => {
    dana = add_person("dana", :designer)
    expect dana.try_name("Taxus baccata") == "201"
    for name in ["Taxus\tbaccata", "Taxus\u{202e} baccata"] { expect dana.try_name(name) == "400" }
  })
}

// How one character of a name is typed. A gap is what stands for a space.
table Gap  | typed: Str {
  plain    | " "
  double   | "  "
  no_break | "\u{a0}"
  thin     | "\u{2009}"
  mixed    | "\u{3000}\u{200b} "
}

table Unseen  | typed: Str {
  nothing     | ""
  zero_width  | "\u{200b}"
  soft_hyphen | "\u{ad}"
  joiner      | "\u{34f}"
  filler      | "\u{3164}"
  tag         | "\u{e0041}"
}

data Keystroke { is_upper: Bool, is_accent_apart: Bool, gap: Gap, unseen: Unseen }
data Spelling { strokes: [Keystroke; 10], before: Gap?, after: Gap? }

fn Spelling.of(self, name: Str) -> Text {
  var typed: Text = @before?.typed else ""
  for at, character in name.char_list() {
    stroke = @strokes[at]
    var part: Text = if character == ' ' { stroke.gap.typed } else { "{character}" }
    if stroke.is_upper { part = unicode.upper(part) }
    if stroke.is_accent_apart { part = unicode.nfd(part) }
    for piece in part.chars { typed.add("{piece}{stroke.unseen.typed}") }
  }

  typed + (@after?.typed else "")
}

// Saves a plant as the builds did that told names apart by their spaces, and starts this one again.
fn add_as_earlier_build(name: Str) {
  kill()
  _ = is_saved("""
    insert into plant (name, name_key, spacing_cm, lights, soils, traits, is_available)
    values ({name}, {unicode.name_key(name)}, 50, array['full_sun'], array['loam'],
      array[]::text[], true)
    """)
  start([])
}

test "however two plants' names are typed, they're one name exactly when they read the same" (
  earlier: [Spelling?; 2],
  sent: [Spelling; 4],
) {
  with_server(() => {
    dana = add_person("dana", :designer)
    for spelling in earlier {
      add_as_earlier_build((spelling else continue).of("rosa aimée"))
    }

    is_new = earlier.all(spelling => spelling is none)
    for at, spelling in sent {
      expect dana.try_name(spelling.of("rosa aimée"))
        == if is_new and at == 0 { "201" } else { "409 name_taken" }
    }

    for at, other in ["rosa aimee", "rosaaimée", "ros aaimée", "rosa aimé"] {
      expect dana.try_name(sent[at].of(other)) == "201"
      expect dana.try_name(sent[at].of("   ")) == "400"
    }
  })
}

test "no space or invisible character in all of Unicode makes a new name, or a name at all" {
  allowed = List
    .filled_by(0x11_0000, code => Char.of(u32(code)))
    .filter_map(found => found)
    .filter(character => not character.is_unsafe_to_print())
  with_server(() => {
    dana = add_person("dana", :designer)
    expect dana.try_name("Taxus baccata") == "201"
    for space in allowed.filter(character => character.is_space()) {
      expect dana.try_name("Taxus{space}baccata") == "409 name_taken"
    }

    for batch in allowed.filter(character => unicode.is_default_ignorable(character)).chunks(80) {
      unseen = batch.map(character => "{character}").join("")
      expect dana.try_name("Taxus bac{unseen}cata") == "409 name_taken"
      expect dana.try_name(unseen) == "400"
    }
  })
}

test "of several designers who add one name at once, each in their own way, one succeeds" {
  with_server(() => {
    adders = Gap.all.map(gap => (add_person(gap.name, :designer), "Taxus{gap.typed}baccata"))
    (answers, _) = tasks.all(
      () => {
        wait(400ms)
        tasks.map(adders, ((designer, name)) => designer.try_name(name))
      },
      () => hold_up_writes(1s),
    )
    expect answers.sorted() == ["201"] + List<Text>.filled(4, "409 name_taken")
  })
}

test "a plan's, a bed's or a person's name may still be invisible, or differ only in its spaces" {
  with_server(() => {
    the = practice()
    beds = ["Long border", "Long  border", "\u{200b}"].map(name => bed(name, []))
    expect the.dana.send_plan(add_person("\u{200b}", :client), beds, "\u{200b}").status() == 201
  })
}

test "plants that an earlier build saved stay as they are, twins too, and their names are taken" {
  saved: Sql = """
    insert into account (name, role) values ('dana', 'designer'), ('cleo', 'client');
    insert into plant (name, name_key, spacing_cm, lights, soils, traits, is_available)
    select name, lower(name), 50, array['full_sun'], array['loam'], array[]::text[], true
    from unnest(array['Ilex  crenata', 'Ilex crenata', 'Buxus  sempervirens', '\u{200b}']) name;
    insert into plan (name, designer_id, client_id) values ('Garden', 2, 3);
    insert into revision (plan_id, status, plant_ids, layout)
    select 1, 'proposed', array_agg(id), jsonb_build_object('beds', jsonb_build_array(
      jsonb_build_object('name', 'Front', 'light', 'full_sun', 'soil', 'loam', 'patches', jsonb_agg(
        jsonb_build_object('plant_id', id, 'plant_name', name, 'area_m2', 4.00, 'spacing_cm', 50,
          'count', 16, 'replaces', jsonb_build_array()) order by id))))
    from plant
    """
  with_saved_data(saved, database.Migrations.steps[..19], () => {
    dana = sign_in("dana", 2)
    for name in ["Buxus sempervirens", "Buxus  sempervirens", "Ilex crenata", "Ilex   crenata"] {
      expect dana.try_name(name) == "409 name_taken"
    }

    expect dana.try_name("\u{200b}") == "400"
    names: List<Text> = ["Ilex  crenata", "Ilex crenata", "Buxus  sempervirens", "\u{200b}"]
    listed = json.parse(dana.api.get("/plants").body)
    expect listed.at("items").items().map(one => one.at("name").text()) == names
    expect dana.planting(1, "proposed") == names.map(name => "16 {name}").join(", ")
    for id in 1..=4 {
      expect dana.api.patch("/plants/{id}", `{"spacing_cm":60}`).status() == 204
    }
  })
}
