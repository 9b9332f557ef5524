import system { FakeDisk }
import ./fixtures { Plan, id_of, pie_kitchen, today }
import ./verdicts

fn with_label(take made: Kitchen, dish: Str) -> Records {
  label = labels.print(made, id_of(made, dish), 1, today())
  Records { kitchen: made, labels: [label] }
}

test "what's saved reads back the same" (plan: Plan) {
  records = with_label(plan.build(), "R0")
  expect decode(records.to_json()) == records
}

// Edits a good file, and returns why it's refused.
fn refusal(from: Str, to: Str) -> Text {
  var made = pie_kitchen()
  for name in ["Ann", "Bob"] { made.set_stance(made.add_diner(name), "Milk", :avoids) }
  var records = with_label(made, "Pie")
  serving = meals.Serving { label: 1, diner: made.diners_by_name()[1], given_on: today() }
  records.meals[serving] = meals.Meal {
    name: "Bob",
    accepted: verdicts.Reasons { check: ["Soya"] },
  }

  saved = json.encode(records)
  expect saved.contains(from)
  _ = decode(saved.replace(from, to)) catch damaged { return damaged.reason }
  "accepted"
}

test "a file that could give wrong answers is refused" {
  expect refusal(`"ingredients":[1,2]`, `"ingredients":[7]`) == "Roux includes itself"
  expect refusal(`"Potato"`, `"FLOUR"`) == "two foods are named FLOUR"
  expect refusal(`["Celery",`, `["Celery","celery",`) == "an allergen is listed twice"
  expect refusal(`["Celery",`, `[`) == "Butter is marked for Celery, which isn't tracked"
  expect refusal(`"approvals":[]`, `"approvals":[{"original":1,"substitute":1}]`)
    == "a food is its own substitute"
  expect refusal(`"dish":7`, `"dish":8`) == "label 1 is out of place"
  expect refusal(`[3,"Potato"]`, `[8,"Potato"]`) == "label 1 is out of place"
  expect refusal(`"number":1`, `"number":2`) == "label 2 is out of place"
  expect refusal(`"Bob"`, `"ANN"`) == "two diners are named ANN"
  expect refusal(`"Milk":"avoids"`, `"Kiwi":"avoids"`)
    == "Ann is marked for Kiwi, which isn't tracked"
  expect refusal(`"label":1`, each(`"label":0`, `"label":2`)) == "a meal for Bob is out of place"
  expect refusal(`"diner":2`, `"diner":3`) == "a meal for Bob is out of place"

  expect refusal(`"next_diner":3`, `"next_diner":2`) != "accepted"
  expect refusal(`"ingredients":[1,2]`, `"ingredients":[1,99]`) != "accepted"
  expect refusal(`"next_id":8`, `"next_id":7`) != "accepted"
  expect refusal(`"Milk":"contains"`, `"Milk":""`) != "accepted"
  expect refusal(`"Milk":"contains"`, `"Milk":"contains","Milk":"free"`) != "accepted"
  expect refusal(`"marks"`, `"mark"`) != "accepted"
}

test "a kitchen that was saved with twins, or with an invisible name, opens as it is" {
  (name, spelling) = each(
    ("Potato", "Flour\u{200b}"),
    ("Potato", "\u{200b}"),
    ("Eggs", "Tree  nuts"),
    ("Eggs", "Tree\u{a0}nuts"),
    ("Eggs", "\u{feff}"),
  )
  records = with_label(fixtures.respelled(pie_kitchen(), name, spelling), "Pie")
  expect records.to_json().contains(spelling) and decode(records.to_json()) == records
}

test "a kitchen that was saved before there were diners opens with none" {
  var records = decode(
    `{"kitchen":{"allergens":["Milk"],"foods":[[1,{"name":"Rice","kind":{"product":{"marks":{},"is_in_stock":true}}}]],"approvals":[],"next_id":2},"labels":[]}`
  )
  expect records.kitchen.diners.is_empty()
    and records.meals.is_empty()
    and records.kitchen.find("Rice") is not none
  _ = records.kitchen.add_diner("Ann")
  expect decode(records.to_json()) == records
}

// Opens a file from before labels kept their products. Its label lists a soup of Carrots and Leeks,
// and the soup now has just the Leeks. These other foods are there too.
fn opened_with(foods: Str) -> Records {
  decode(
    `{"kitchen":{"allergens":["Milk"],"foods":[[1,{"name":"Soup","kind":{"recipe":{"ingredients":[2],"is_on_menu":true}}}],[2,{"name":"Leeks","kind":{"product":{"marks":{"Milk":"free"},"is_in_stock":true}}}]`
      + foods
      + `],"approvals":[],"next_id":5},"labels":[{"number":1,"dish":1,"printed_on":"2027-01-08","name":"Soup","ingredients":["Carrots","Leeks"],"answers":{"Milk":"free"},"is_withdrawn":false}]}`
  )
}

fn blank_product(id: Int, name: Str) -> Text {
  `,[ID,{"name":"NAME","kind":{"product":{}}}]`.replace("ID", "{id}").replace("NAME", name)
}

test "an old label goes by the products that have its ingredients' names, in any spelling" {
  (foods, expected) = each(
    ("", "Leeks"),
    (blank_product(3, "Carrots"), "Carrots, Leeks"),
    (blank_product(3, "CARROTS"), "CARROTS, Leeks"),
    (blank_product(3, "Old carrots"), "Leeks"),
    (
      blank_product(3, "Carrots") + blank_product(4, "Carrots\u{200b}"),
      "Carrots, Carrots\u{200b}, Leeks",
    ),
    (`,[3,{"name":"Carrots","kind":{"recipe":{}}}]`, "Leeks"),
  )
  records = opened_with(foods)
  expect records.labels[0].products?.values().join(", ") == expected
  expect (records.labels[0].standing(records.kitchen) == :unsafe) == (expected != "Leeks")
}

test "an old label's products are settled when it's first opened" {
  var records = opened_with(blank_product(3, "Carrots"))
  records.kitchen.rename(id_of(records.kitchen, "Carrots"), "Old carrots")
  _ = records.kitchen.add_product("Carrots")
  expect decode(records.to_json()) == records

  // That holds even if no name matched.
  records.labels[0].products = Map()
  expect decode(records.to_json()) == records
}

// How a save goes: it works, it fails before it replaces the file, or it fails after that.
type Outcome = works | fails_early | fails_late
type Turn = save(Outcome) | move_away | move_back | change_file
type Turns = List<Turn> where it.size <= 10

test "whatever has failed, a save works just when the file is missing or is as it was left" (
  turns: Turns,
) with Fs, Disk, FileInfo, FileControl = FakeDisk.new() {
  run_as_written()
  io.make_folders("k")
  home.settle_in("k")
  var known = Known {}, records = Records { kitchen: Kitchen.new(), labels: [] }
  save("k", records, [], edit known)

  // `ours` has the file of the last save that worked, and that of any since.
  var ours: List<List<u8>> = [Fs.files["k/kitchen.json"]], moved: List<u8>? = none
  for number, turn in turns + [:save(:works)] {
    found: List<u8>? = Fs.files.get("k/kitchen.json")
    match turn {
      :move_away => if found is not none { moved = Fs.files.swap_remove("k/kitchen.json") }
      :move_back => if moved is some(contents) { Fs.files["k/kitchen.json"] = contents }
      :change_file => Fs.files["k/kitchen.json"] = copy "theirs".bytes
      :save(outcome) => {
        _ = records.kitchen.add_product("Tin {number}")
        if found is some(contents) and not ours.has(contents) {
          expect save("k", records, [], edit known) fails Replaced {}
          expect Fs.files["k/kitchen.json"] == contents
          continue
        }

        // A save syncs its file, renames it, and then syncs the folder.
        Fs.syncs_before_failure = match outcome {
          :works => none
          :fails_early => 0
          :fails_late => 1
        }

        if outcome is :works {
          save("k", records, [], edit known)
          ours.clear()
        } else {
          expect save("k", records, [], edit known) fails io.Error { .. }
        }

        written = records.to_json().into_bytes()
        expect Fs.files.get("k/kitchen.json")
          == if outcome is :fails_early { found } else { written }
        if outcome is not :fails_early { ours.push(written) }
      }
    }
  }
}

test "a file that's moved back after failed saves is saved over"
    with Fs, Disk, FileInfo, FileControl = FakeDisk.new() {
  run_as_written()
  io.make_folders("k")
  home.settle_in("k")
  var known = Known {}, records = Records { kitchen: Kitchen.new(), labels: [] }
  save("k", records, [], edit known)
  io.rename("k/kitchen.json", "moved.json")

  Fs.free_bytes = 0
  for name in ["Rice", "Beans", "Leek"] {
    _ = records.kitchen.add_product(name)
    expect save("k", records, [], edit known) fails io.Error { reason: :full, .. }
  }

  Fs.free_bytes = 1_000_000
  io.rename("moved.json", "k/kitchen.json")
  save("k", records, [], edit known)
  expect io.read_text("k/kitchen.json") == records.to_json()
}
