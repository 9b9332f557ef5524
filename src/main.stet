// dish [--sample] FOLDER
//
// Shows the kitchen that's kept in FOLDER, and saves each change there as it's made.
import cli
import io
import screen_io { ScreenIo }
import system
import terminal
import time
import zone
import extra/term_ui as ui
import ./app { App }
import ./home
import ./kitchen { Kitchen }
import ./labels { Label }
import ./sample
import ./storage { Known, Records }
import ./view

// Keeps a table of ingredients against allergens in FOLDER, which is made if it's missing.
data Options {
  folder: cli.File,
  sample: Bool,  // start a new FOLDER with a made-up kitchen, to try things on
}

Options is cli.Cli { folder as "FOLDER" }

// How long the program has to finish after a signal such as SIGTERM.
const time_to_stop = 5s
const save_delay = 1ms  // A timer of 0s would fire within the key's own event.
const retry_interval = 2s

// Nothing writes a file but `storage.save`, so no label can get out by another way.
claim never uses files except [files.read, storage.save, lock]

type Failure { message: LogLine }

// `saved_revision` and `saved_labels` say how much of the app's work is on the disk.
type State { app: App, saved_revision: Size = 0, saved_labels: Size, known: Known }

fn State.records(self) -> Records {
  Records { kitchen: @app.kitchen, labels: @app.labels, meals: @app.meals }
}

fn State.save_changes(edit self, folder: Path) {
  claim before storage.save(_, records, to_write, _) {
    identical(records, (old self).records())
      and identical(to_write, records.labels[old @saved_labels..])
  }

  // Changes only count as saved, and the banner only goes, once a save has succeeded.
  claim if succeeds { @saved_revision == @app.revision }
  claim @saved_labels == old @saved_labels or @saved_labels == @app.labels.size
  claim identical(self, State { ..old self, known: @known }) or storage.save returned _

  if @saved_revision == @app.revision { return }
  records = @records()
  storage.save(folder, records, records.labels[@saved_labels..], edit @known)
  @saved_revision = @app.revision
  @saved_labels = @app.labels.size
  @app.save_problem = none
}

// A save is an event of its own, straight after the key's. A panic undoes the event that it's in,
// and mustn't make the app forget a label that's already on the disk.
fn autosave(edit state: State, folder: Path) {
  claim if State.save_changes failed _ { state.app.save_problem is not none }

  if state.saved_revision == state.app.revision { return }
  if ui.after("save {state.app.revision}", save_delay) or ui.every("retry", retry_interval) {
    state.save_changes(folder) catch e { state.app.save_problem = "{e}" }
  }
}

fn load(folder: Path, edit known: Known) -> Records? {
  records = storage.load(folder, edit known) catch e {
    fail Failure {
      message: match e {
        io.Error(problem) => "can't read the kitchen: {problem}"
        storage.Damaged(damaged) => "kitchen.json is damaged, so it's left alone: {damaged.reason}"
      },
    }
  }

  // Such a label could never be listed as out of date, and the next would take its number.
  unrecorded = storage.unrecorded_labels(folder, records?.labels.size else 0) catch e {
    fail Failure { message: "can't read the labels: {e}" }
  }

  if not unrecorded.is_empty() {
    fail Failure {
      message: "kitchen.json has no record of {unrecorded.join(", ")}. Put back a newer one, or take those labels off any meals and move their files away",
    }
  }

  records
}

// Made-up marks must never be mixed with real ones, so this needs a folder with no kitchen yet.
fn save_sample(folder: Path, today: time.Date) {
  var known = Known {}
  if load(folder, edit known) is not none {
    fail Failure { message: "that folder has a kitchen, so leave out --sample" }
  }

  records = sample.records(today)
  storage.save(folder, records, records.labels, edit known) catch e {
    fail Failure { message: "can't save the sample: {e}" }
  }
}

// The last run may have stopped between recording a label and writing its file. One that's no
// longer fit for a meal is better left without. Returns a notice, if any file was missing.
fn write_missing_labels(folder: Path, records: Records, edit known: Known) -> Text {
  var missing = List<Label>()
  for label in records.labels {
    if label.is_withdrawn or storage.has_file(folder, label) { continue }
    if label.standing(records.kitchen) is :current { missing.push(label) }
  }

  if missing.is_empty() { return "" }
  storage.save(folder, records, missing, edit known)
  "Wrote the missing {missing.map(label => storage.label_file(label.number)).join(", ")}."
}

// Two copies on one folder would save over each other's changes.
fn lock(folder: Path) -> io.Lock {
  io.make_folders(folder) catch e { fail Failure { message: "can't make the folder: {e}" } }
  io.lock("{folder}/", 0s) catch e {
    if e.reason is :busy {
      fail Failure { message: "that kitchen is already open in another window" }
    }

    fail Failure { message: "can't lock the folder: {e}" }
  }
}

fn run(folder: Path, wants_sample: Bool) -> ui.Ending {
  local = zone.local(system.time_zone()) catch e { fail Failure { message: "{e}" } }
  _lock = lock(folder)
  home.settle_in(folder) catch e { fail Failure { message: "can't open the folder: {e}" } }
  if wants_sample { save_sample(folder, local.to_local(Clock.now()).date) }
  var known = Known {}
  records = load(folder, edit known) else Records { kitchen: Kitchen.new(), labels: [] }
  notice = write_missing_labels(folder, records, edit known) catch e {
    "A label has no file, and it can't be written: {e}"
  }

  var state = State {
    app: App.new(records.kitchen, records.labels, records.meals),
    saved_labels: records.labels.size,
    known,
  }

  state.app.notice = notice

  (ending, received) = terminal.full_screen(time_to_stop, screen => with ScreenIo = screen.io() {
    ui.run(edit state, (edit draft, edit provider) => with ui.View = edit provider {
      autosave(edit draft, folder)
      view.show(edit draft.app, local.to_local(Clock.now()).date)
    })
  }) catch e {
    fail Failure { message: "can't use the terminal: {e}" }
  }

  // If a signal stopped the program, it exits by that signal once main has returned.
  if received is some(signal) { Signals.exit_with_signal(signal) }

  state.save_changes(folder) catch e {
    Console.print(state.records().to_json())
    fail Failure { message: "can't save, so what belongs in kitchen.json is printed above: {e}" }
  }

  ending
}

pub fn main() -> u8 {
  options = cli.read<Options>("dish") catch e { return cli.report(e) }
  ending = run(options.folder.path(), options.sample) catch e {
    return io.report(1, "dish: {e.message}")
  }

  match ending {
    :quit => 0
    :interrupted => 130  // as a shell reports Ctrl-C
  }
}
