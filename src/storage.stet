// Keeps a kitchen in a folder: its records in kitchen.json, and each label's text in labels/.
import io
import json { Json }
import sha256 { sha256 }
import ./home
import ./kitchen { Kitchen }
import ./labels { Label, LabelNumber }
import ./meals { Meals }
import ./names

pub data Records { kitchen: Kitchen, labels: List<Label>, meals: Meals = Map() }
pub Records is Json { is_saved = true }

pub data Damaged { reason: Text }

pub data Replaced {}

pub Replaced is Shown {
  fn text(self) -> LogLine {
    "something else has changed kitchen.json. To save in its place, move it away"
  }
}

// What kitchen.json holds, unless something else has written it: what was last read or saved, or
// what any save since then tried to write, since one that fails may still have gone through. There
// can be many of those, so only their digests are kept.
pub data Known { saved: Frozen<List<u8>>? = none, tried: List<[u8; 32]> = [] }

fn Known.has(self, contents: [u8]) -> Bool {
  (@saved is some(version) and version[..] == contents) or @tried.has(sha256(contents))
}

fn decode(contents: [u8]) -> Records {
  claim if succeeds { kitchen.is_sound(result.kitchen) }
  claim if succeeds {
    every label in result.labels { label.products is not none }
  }

  var records = json.decode_saved<Records>(contents) catch e { fail Damaged { reason: "{e}" } }
  if records.kitchen.flaw() is some(reason) { fail Damaged { reason } }
  for at, label in records.labels {
    if label.number.position() != at
        or not records.kitchen.has_issued(label.dish)
        or (label.products is some(products)
          and products.any((id, _) => not records.kitchen.has_issued(id))) {
      fail Damaged { reason: "label {label.number} is out of place" }
    }
  }

  for serving, meal in records.meals {
    if not (0 <= serving.label.position() < records.labels.size
        and records.kitchen.has_issued_diner(serving.diner)) {
      fail Damaged { reason: "a meal for {meal.name} is out of place" }
    }
  }

  fill_in_products(edit records.labels, records.kitchen)
  records
}

// A label that was saved without its products gets those that have its ingredients' names now.
fn fill_in_products(edit printed: [Label], kitchen: Kitchen) {
  claim every at, label in old printed {
    printed[at].products is not none and identical(printed[at], Label {
      ..label,
      products: label.products else printed[at].products,
    })
  }

  // Twins share a name, and a label can't say which of them it had.
  by_name =
    kitchen.listed(food => food.kind is :product(_)).group_by(id => names.key(kitchen.name(id)))
  for edit label in printed {
    if label.products is not none { continue }
    ids = label.ingredients.flat_map(name => by_name.get(names.key(name)) else [])
    label.products = Map.of(ids, id => (id, Text(kitchen.name(id))))
  }
}

fn read_records(folder: Path) -> List<u8>? {
  io.read("{folder}/kitchen.json") catch io.Error { reason: :missing, .. } { none }
}

// Returns none if nothing has been saved in this folder yet.
pub fn load(folder: Path, edit known: Known) -> Records? {
  claim if succeeds and result is some(records) { kitchen.is_sound(records.kitchen) }

  contents = try read_records(folder)
  records = decode(contents)
  known = Known { saved: Frozen.of(contents) }
  records
}

// Returns the labels' files that have a number beyond the last on record. A label is recorded
// before its file is written, so there are only any if kitchen.json was lost or an older one was
// put back.
pub fn unrecorded_labels(folder: Path, on_record: Size) -> List<Text> {
  names = io.list_names("{folder}/labels") catch io.Error { reason: :missing | :not_folder, .. } {
    return []
  }

  names
    .filter(name => name.strip_suffix(".txt")?.to_int() is some(number) and number > on_record)
    .map(name => "labels/{name}")
}

fn file_name(number: LabelNumber) -> Text { "{number}.txt" }

// Where a label's text goes, in the words that the cook is told.
pub fn label_file(number: LabelNumber) -> Text { "labels/{file_name(number)}" }

fn label_path(folder: Path, number: LabelNumber) -> Path { "{folder}/labels/{file_name(number)}" }

pub fn has_file(folder: Path, label: Label) -> Bool { io.exists(label_path(folder, label.number)) }

pub fn Records.to_json(self) -> Text { json.pretty(json.encode(self)) + "\n" }

// Saves the records, and then writes out some of their labels.
pub fn save(folder: Path, records: Records, to_write: [Label], edit known: Known) {
  proved require every label in to_write { records.labels.has(label) }

  // A label that was on paper but not on record could never be listed as out of date.
  claim before write_label(_, label) {
    records.labels.has(label) and last write_records(_, _, _) returned _
  }

  claim never uses files except [write_records, write_label]
  claim before write_records(_, written, _) { identical(written, records) }
  claim if succeeds {
    write_records returned _
      and write_label never failed
      and write_label.calls.size == to_write.size
  }

  write_records(folder, records, edit known)
  for label in to_write { write_label(folder, label) }
}

fn write_records(folder: Path, records: Records, edit known: Known) {
  claim if succeeds { io.save returned _ }
  claim before io.save(_, contents, is_durable) { is_durable and contents == records.to_json() }

  // A save only replaces what this copy of the program has read or written itself.
  claim before io.save(_, _, _) {
    last read_records(_) returned found and if found is some(contents) { (old known).has(contents) }
  }

  claim if succeeds {
    known.saved is some(version) and version[..] == records.to_json() and known.tried.is_empty()
  }

  // A save that fails forgets nothing, and learns only what it tried to write.
  claim if fails {
    identical(known.saved, old known.saved)
      and (every digest in old known.tried { known.tried.has(digest) })
      and every digest in known.tried {
        (old known.tried).has(digest) or digest == sha256(records.to_json())
      }
  }

  claim if fails Replaced(_) {
    last read_records(_) returned found
      and found is some(contents)
      and not (old known).has(contents)
  }

  // It only goes in the kitchen's own folder, and only that file makes another folder its own.
  claim before io.save(_, _, _) { last home.check(_) returned _ }
  claim before home.settle_in(_) {
    last read_records(_) returned found and found is some(contents) and (old known).has(contents)
  }

  written = Frozen.of(records.to_json().into_bytes())
  found = read_records(folder)
  if found is some(contents) {
    if not known.has(contents) { fail Replaced {} }

    // A drive that's mounted again may have a new identity, so it's known by this file.
    home.settle_in(folder)
  }

  home.check(folder)
  io.save("{folder}/kitchen.json", written) catch e {
    known.tried.push_unique(sha256(written))
    fail e
  }

  known = Known { saved: written }
}

fn write_label(folder: Path, label: Label) {
  claim if succeeds { io.save returned _ }
  claim before io.save(_, contents, _) { contents == label.wording() }
  claim before io.make_folders(_, _) { last home.check(_) returned _ }

  home.check(folder)
  io.make_folders("{folder}/labels")
  io.save(label_path(folder, label.number), label.wording())
}
