// Moves the kitchen's folder and its file about while the real main has them open.
import io
import server/scenarios { HostProcess, becomes_true, read_file, start_command, wait, write_file }
import ./keyboard { down, milk, right }
import ./machine { press, screen }
import ./main

type Mishap = add_dish | drop_out | leave_stand_in | come_back | remount | move_file_away

type Mishaps = List<Mishap> where it.size <= 12

// What's at the path that the cook opened.
type AtPath = own_folder | nothing | stand_in

data Drive { at_path: AtPath = :own_folder, dishes: List<Text> = [] }

fn Drive.own_folder(self) -> Text {
  if @at_path is :own_folder { "k" } else { "away" }
}

fn Drive.apply(edit self, cook: HostProcess, mishap: Mishap) {
  match mishap {
    :add_dish => {
      @dishes.push("Dish {@dishes.size + 1}.")
      press(cook, "1aDish {@dishes.size}.\rpy", "Label {@dishes.size} goes to")
    }
    :drop_out | :leave_stand_in => {
      if @at_path is :own_folder { io.rename("k", "away") }
      io.remove("k")
      if mishap is :leave_stand_in { io.make_folders("k") }
      @at_path = if mishap is :drop_out { :nothing } else { :stand_in }
    }
    :come_back => {
      if @at_path is not :own_folder { io.rename("away", "k") }
      @at_path = :own_folder
    }
    // A drive that's mounted again has the same files, but they're new to the system.
    :remount => if @at_path is not :own_folder and io.exists("away/kitchen.json") {
      io.make_folders("k/labels")
      for entry in io.walk("away", _ => true) {
        if entry.stat.kind is :file {
          write_file("k/{entry.name}", read_file("away/{entry.name}") else panic("it's listed"))
        }
      }

      io.remove_tree("away")
      @at_path = :own_folder
    }
    :move_file_away => if io.exists("./{@own_folder()}/kitchen.json") {
      io.rename("./{@own_folder()}/kitchen.json", "moved.json")
    }
  }
}

// Whether the kitchen's own folder has every dish, and every label's file.
fn Drive.has_all(self) -> Bool {
  saved = read_file("{@own_folder()}/kitchen.json") else return false
  @dishes.all(dish => saved.contains(dish))
    and read_file("{@own_folder()}/labels/{@dishes.size}.txt") is not none
}

test "a change is saved in the kitchen's own folder and no other, or the cook is told" (
  mishaps: Mishaps,
) with scenarios {
  scenarios.run(main.main, autostart: false, () => {
    cook = start_command("k", has_terminal: true)
    press(cook, "", "Pantry")
    var drive = Drive {}, is_unsaved = false
    for mishap in mishaps {
      drive.apply(cook, mishap)
      wait(3s)
      if drive.at_path is :nothing { expect not io.exists("k") }
      if drive.at_path is :stand_in { expect io.list_names("k").is_empty() }

      is_unsaved = (is_unsaved or mishap is :add_dish) and not drive.has_all()
      expect screen(cook).contains("NOT SAVED") == is_unsaved
    }

    cook.type_text("q")
    expect cook.wait_for_exit(5s) == if is_unsaved { 1 } else { 0 }
  })
}

// Opens a new sample kitchen in k, with the cursor on Carrots' Milk.
fn open_at_carrots() -> HostProcess {
  cook = start_command("--sample k", has_terminal: true)
  press(cook, "/carrots\r{right.repeat(milk)}", "Milk: free · Carrots")
  cook
}

fn expect_soup_to_contain_milk() {
  press(
    start_command("k", has_terminal: true),
    "{down}{right.repeat(milk)}",
    "Milk: contains · Lentil soup",
  )
}

test "nothing is saved in an empty folder that takes the kitchen's place" with scenarios {
  is_put_back = each(true, false)
  scenarios.run(main.main, autostart: false, () => {
    cook = open_at_carrots()
    io.rename("k", "k.away")
    io.make_folders("k")
    press(cook, "c", "NOT SAVED")
    wait(5s)
    if not is_put_back {
      cook.type_text("q")
      expect cook.wait_for_exit(5s) == 1 and cook.terminal_output().contains(`"name": "Carrots"`)
    }

    expect io.list_names("k").is_empty()
    if not is_put_back { return }

    io.rename("k.away", "k")
    expect becomes_true(5s, () => not screen(cook).contains("NOT SAVED"))
    cook.type_text("q")
    expect cook.wait_for_exit(5s) == 0
    expect_soup_to_contain_milk()
  })
}

test "saving resumes when the folder comes back, unless it has another kitchen" with scenarios {
  is_another = each(false, true)
  scenarios.run(main.main, autostart: false, () => {
    cook = open_at_carrots()
    theirs = (read_file("k/kitchen.json") else panic("it's saved")).replace("Sugar", "Honey")
    io.rename("k", "k.away")
    press(cook, "c", "NOT SAVED")
    wait(5s)
    if is_another { write_file("k.away/kitchen.json", theirs) }
    io.rename("k.away", "k")

    expect becomes_true(5s, () => not screen(cook).contains("NOT SAVED")) == not is_another
    cook.type_text("q")
    expect cook.wait_for_exit(5s) == if is_another { 1 } else { 0 }
    if is_another {
      expect read_file("k/kitchen.json") == theirs
    } else {
      expect_soup_to_contain_milk()
    }
  })
}
