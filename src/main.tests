// These tests run the real main on a fake terminal. Time is simulated, so waiting takes no time.
import sockets { FakeSignals }
import system { FakeDisk, FakeEnv, FakeLog, FakeStdin, FakeStdout }
import unix { FakeTerminal }
import ./keyboard { ctrl_c }

with Env = FakeEnv { vars: Map(), arguments: ["kitchen"] },
  Fs, Disk, FileInfo, FileControl = FakeDisk.new(),
  Log = FakeLog.new(),
  Signals = FakeSignals.new(),
  Stdin = FakeStdin { input: [], stays_open: true },
  Stdout, Console = FakeStdout.new(),
  Terminal = FakeTerminal.new()

test "q quits, and the terminal is put back" {
  // If the q were lost, the program would rightly keep running.
  run_as_written()
  Stdin.after(1s, "aRice\r")
  Stdin.after(2s, "q")
  expect main() == 0 and Terminal.mode is :normal
  expect Stdout.out.contains("Rice")
}

test "Ctrl-C isn't a success" {
  run_as_written()
  Stdin.after(1s, ctrl_c)
  expect main() == 130
}

test "the terminal is put back after SIGTERM" {
  run_as_written()  // If the signal were lost, the program would rightly keep running.
  Signals.after(1s, :term)
  _ = main()
  expect Terminal.mode is :normal and Signals.exit_signal == :term
}

test "it says so if there's no terminal" {
  Terminal.attached = false
  expect main() == 1 and Log.lines.any(line => line.contains("can't use the terminal"))
}

fn saved() -> Records? {
  var known = Known {}
  load("kitchen", edit known)
}

fn saved_names() -> List<Text> {
  records = saved() else return []
  records.kitchen.foods.values().map(food => food.name)
}

test "a change is saved, and a label is written out" {
  run_as_written()
  Stdin.after(1s, "1aSoup\raLeek\rcq")
  expect main() == 0 and saved_names() == ["Soup", "Leek"]

  Stdin.after(1s, "pyq")
  expect main() == 0
  expect Fs.files["kitchen/labels/1.txt"].starts_with("Soup\nIngredients: Leek\nCONTAINS: Celery\n")
}

test "a failed save is shown, no label is written, and the records are printed at the end" {
  run_as_written()
  Fs.free_bytes = 0
  Stdin.after(1s, "1aSoup\rpy")
  Stdin.after(9s, "q")
  expect main() == 1 and not Fs.files.has("kitchen/labels/1.txt")
  expect Stdout.out.contains("NOT SAVED") and Stdout.out.contains(`"name": "Soup"`)
}

test "a damaged file is left alone" {
  run_as_written()
  Fs.files["kitchen/kitchen.json"] = copy "shopping list".bytes
  Stdin.after(1s, "aRice\rq")
  expect main() == 1 and Fs.files["kitchen/kitchen.json"] == "shopping list"
  expect Log.lines.any(line => line.contains("kitchen.json is damaged"))
}

test "the sample fills a new folder, but never replaces a kitchen" {
  run_as_written()
  Env.arguments = ["--sample", "kitchen"]
  Stdin.after(1s, "3aRice\rq")
  expect main() == 0 and saved_names().has("Fish pie")
  expect main() == 1 and saved_names().has("Rice")
}

test "a change that comes just before Ctrl-C or a signal is saved" {
  run_as_written()
  if each(true, false) {
    Stdin.after(1s, "aRice\r{ctrl_c}")
  } else {
    Stdin.after(1s, "aRice\r")
    Signals.after(1s + save_delay, each(:term, :hup))
  }

  _ = main()
  expect saved_names() == ["Rice"]
}

test "withdrawing a label and undoing a change are saved too" {
  run_as_written()
  Stdin.after(1s, "1aSoup\rpyaLeek\r")
  Stdin.after(2s, "4w")
  Stdin.after(3s, "u")
  Stdin.after(4s, "q")
  expect main() == 0 and saved_names() == ["Soup"]
  expect saved()?.labels.map(label => label.is_withdrawn) == some([true])
}

test "each label of a burst gets its own file, and an old file isn't written again" {
  run_as_written()
  Stdin.after(1s, "1aSoup\rpyq")
  expect main() == 0
  Fs.files["kitchen/labels/1.txt"] = copy "sent".bytes

  Stdin.after(1s, "pyaStew\rpyq")
  expect main() == 0 and Fs.files["kitchen/labels/1.txt"] == "sent"
  expect Fs.files["kitchen/labels/2.txt"].starts_with("Soup\n")
  expect Fs.files["kitchen/labels/3.txt"].starts_with("Stew\n")
}

test "the cook is told if only the label's file can't be written" {
  run_as_written()
  Fs.files["kitchen/labels"] = []
  Stdin.after(1s, "1aSoup\rpy")
  Stdin.after(9s, "q")
  expect main() == 1 and Stdout.out.contains("NOT SAVED")
  expect saved()?.labels.size == 1
}

test "an older kitchen.json isn't opened beside a label that it doesn't know of" {
  run_as_written()
  Stdin.after(1s, "1aSoup\raLeek\rq")
  expect main() == 0
  backup = copy Fs.files["kitchen/kitchen.json"]
  Stdin.after(1s, "aStew\rpyq")
  expect main() == 0

  Fs.files["kitchen/kitchen.json"] = backup
  Stdin.after(1s, "pyq")
  exit_code = main()
  expect Fs.files["kitchen/labels/1.txt"].starts_with("Stew\n")
  expect exit_code == 1 and Log.lines.any(line => line.contains("labels/1.txt"))
}

type Day = print_a_label | back_up | put_backup_back | lose_records

fn label_files() -> Map<Text, List<u8>> {
  var files = copy Fs.files
  files.retain((path, _) => path.starts_with("kitchen/labels/"))
  files
}

test "a kitchen opens just when it knows of every label's file, and never changes one" {
  run_as_written()
  days: List<Day> = [:print_a_label, each(Day.all), each(Day.all), each(Day.all), :print_a_label]
  var backup: List<u8>? = none, backed_up = 0, on_record = 0
  for turn, day in days {
    match day {
      :back_up => (backup, backed_up) = (Fs.files.get("kitchen/kitchen.json"), on_record)
      :put_backup_back => if backup is some(contents) {
        Fs.files["kitchen/kitchen.json"] = contents
        on_record = backed_up
      }
      :lose_records => {
        _ = Fs.files.swap_remove("kitchen/kitchen.json")
        on_record = 0
      }
      :print_a_label => {
        before = label_files()
        Stdin.after(1s, "1aDish {turn}\rpyq")
        exit_code = main()
        expect before.all((path, contents) => Fs.files.get(path) == contents)
        expect exit_code == if before.size == on_record { 0 } else { 1 }
        if exit_code != 0 { return }

        on_record += 1
        expect Fs.files["kitchen/labels/{on_record}.txt"].starts_with("Dish {turn}\n")
      }
    }
  }
}

test "a label that was recorded but never got its file gets it at the next start" {
  run_as_written()
  Fs.files["kitchen/labels"] = []
  Stdin.after(1s, "1aSoup\rpyq")
  expect main() == 1

  _ = Fs.files.swap_remove("kitchen/labels")
  Stdin.after(1s, "q")
  expect main() == 0 and Fs.files.get("kitchen/labels/1.txt")?.starts_with("Soup\n") == true
}

test "a missing file stays missing if its label is out of date or withdrawn" {
  run_as_written()
  Stdin.after(1s, "1aSoup\rpy{each("aLeek\r", "4w")}q")
  expect main() == 0

  _ = Fs.files.swap_remove("kitchen/labels/1.txt")
  Stdin.after(1s, "q")
  expect main() == 0 and label_files().is_empty()
}

test "the kitchen still opens if a missing file can't be written, and says so" {
  run_as_written()
  Fs.files["kitchen/labels"] = []
  Stdin.after(1s, "1aSoup\rpyq")
  expect main() == 1

  Stdin.after(1s, "q")
  expect main() == 0 and Stdout.out.contains("A label has no file")
}
