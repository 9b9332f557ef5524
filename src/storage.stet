// Keeps a kitchen in a folder: its records in kitchen.json, and each label's text in labels/.
import io
import json { Json }
import ./kitchen { Kitchen }
import ./labels { Label }

pub data Records { kitchen: Kitchen, labels: List<Label> }
pub Records is Json { is_saved = true }

pub data Damaged { reason: Text }

fn decode(contents: [u8]) -> Records {
  claim if succeeds { kitchen.is_sound(result.kitchen) }

  records = json.decode_saved<Records>(contents) catch e { fail Damaged { reason: "{e}" } }
  if records.kitchen.flaw() is some(reason) { fail Damaged { reason } }
  for index, label in records.labels {
    if label.number != index + 1 or not records.kitchen.has_issued(label.dish) {
      fail Damaged { reason: "label {label.number} is out of place" }
    }
  }

  records
}

// Returns none if nothing has been saved in this folder yet.
pub fn load(folder: Path) -> Records? {
  claim if succeeds and result is some(records) { kitchen.is_sound(records.kitchen) }

  contents = io.read("{folder}/kitchen.json") catch io.Error { reason: :missing, .. } {
    return none
  }

  decode(contents)
}

pub fn Records.to_json(self) -> Text { json.pretty(json.encode(self)) + "\n" }

// Saves the records, and then writes out the labels from `first_new_label` on.
pub fn save(folder: Path, records: Records, first_new_label: Size) {
  // A label that was on paper but not on record could never be listed as out of date.
  claim before write_label(_, label) {
    records.labels.has(label) and last write_records(_, _) returned _
  }

  claim never uses files except [write_records, write_label]
  claim before write_records(_, written) { identical(written, records) }
  claim if succeeds {
    write_records returned _
      and write_label never failed
      and write_label.calls.size == records.labels.size - first_new_label
  }

  write_records(folder, records)
  for label in records.labels[first_new_label..] { write_label(folder, label) }
}

fn write_records(folder: Path, records: Records) {
  claim if succeeds { io.save returned _ }
  claim before io.save(_, contents, is_durable) { is_durable and contents == records.to_json() }

  io.save("{folder}/kitchen.json", records.to_json())
}

fn write_label(folder: Path, label: Label) {
  claim if succeeds { io.save returned _ }
  claim before io.save(_, contents, _) { contents == label.wording() }

  io.make_folders("{folder}/labels")
  io.save("{folder}/labels/{label.number}.txt", label.wording())
}
