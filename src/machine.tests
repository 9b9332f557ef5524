// These tests run the real main on a simulated machine, where copies can run at once and be killed.
import io
import extra/tui
import server/scenarios {
  HostProcess, becomes_true, count_files_containing, main_host, move_clock, read_file,
  start_command, wait, write_file,
}
import ./fixtures { id_of, today }
import ./keyboard { alt, down, end, escape, left, milk, right, up }
import ./main
import ./meals
import ./sample
import ./verdicts

pub fn screen(copy_of_dish: HostProcess) -> Text {
  var pane = tui.Pane.new(80, 24, 0)
  _ = pane.push(copy_of_dish.terminal_output().bytes)
  pane.frame(0).text()
}

pub fn press(copy_of_dish: HostProcess, keys: Str, expected: Str) {
  copy_of_dish.type_text(keys)
  expect becomes_true(5s, () => screen(copy_of_dish).contains(expected))
}

test "a second copy is kept out, and a kill doesn't lose the last change" with scenarios {
  scenarios.run(main.main, autostart: false, () => {
    first = start_command("kitchen", has_terminal: true)
    press(first, "aRice\r", "Added Rice.")
    second = start_command("kitchen", has_terminal: true)
    second.type_text("aBeans\r")
    expect second.wait_for_exit(1s) == 1 and screen(second).contains("already open")

    first.signal(:kill)
    third = start_command("kitchen", has_terminal: true)
    press(third, "3", "Rice")
    expect not screen(third).contains("Beans")
  })
}

test "a save that failed is made up for once there's room" with scenarios {
  scenarios.run(main.main, autostart: false, () => {
    cook = start_command("kitchen", has_terminal: true)
    press(cook, "1aSoup\r", "Added Soup.")
    main_host().edit_disk(disk => disk.free_bytes = 0)
    press(cook, "py", "NOT SAVED")
    expect read_file("kitchen/labels/1.txt") is none

    main_host().edit_disk(disk => disk.free_bytes = 1_000_000)
    expect becomes_true(5s, () => not screen(cook).contains("NOT SAVED"))
    expect read_file("kitchen/labels/1.txt") is not none
  })
}

test "whatever fails, the kitchen opens again and knows of every label file" with scenarios {
  scenarios.run(main.main, autostart: false, () => {
    exit_code = simulate(() => {
      cook = start_command("kitchen", has_terminal: true)
      for keys in ["1aSoup\r", "py", "aLeek\r", "q"] {
        cook.type_text(keys)
        wait(1s)
      }

      cook.wait_for_exit(1m)
    })

    has_label = read_file("kitchen/labels/1.txt") is not none
    expect has_label or exit_code != 0
    press(
      start_command("kitchen", has_terminal: true),
      "4",
      if has_label { "Label 1, printed" } else { "Labels" },
    )
  })
}

test "whatever fails, a change is on the disk after a clean exit" with scenarios {
  scenarios.run(main.main, autostart: false, () => {
    exit_code = simulate(() => {
      cook = start_command("kitchen", has_terminal: true)
      for keys in ["aRice\r", "cq"] {
        cook.type_text(keys)
        wait(1s)
      }

      cook.wait_for_exit(1m)
    })

    if exit_code == 0 {
      press(start_command("kitchen", has_terminal: true), "3", "Celery: contains · Rice")
    }
  })
}

test "a kitchen that's put in the folder while it's open isn't saved over" with scenarios {
  scenarios.run(main.main, autostart: false, () => {
    cook = start_command("kitchen", has_terminal: true)
    press(cook, "aRice\r", "Added Rice.")
    wait(1s)
    theirs = (read_file("kitchen/kitchen.json") else panic("it's saved")).replace("Rice", "Beans")
    write_file("kitchen/kitchen.json", theirs)

    press(cook, "aLeek\r", "Added Leek.")
    wait(5s)
    expect read_file("kitchen/kitchen.json") == theirs
    expect screen(cook).contains("NOT SAVED")

    cook.type_text("q")
    expect cook.wait_for_exit(5s) == 1 and cook.terminal_output().contains(`"name": "Leek"`)
    expect read_file("kitchen/kitchen.json") == theirs
  })
}

type Happening = add_product | replace_file | remove_file | fill_disk | clear_disk
type Happenings = List<Happening> where it.size <= 8

test "a save keeps the cook's work and anyone else's, or says that it can't" (
  happenings: Happenings,
) with scenarios {
  scenarios.run(main.main, autostart: false, () => {
    cook = start_command("kitchen", has_terminal: true)
    press(cook, "", "Pantry")
    var theirs: Text? = none, unsaved = List<Text>(), is_full = false
    for turn, happening in happenings {
      match happening {
        :add_product => {
          press(cook, "aTin {turn}\r", "Added Tin {turn}.")
          unsaved.push("Tin {turn}")
        }
        :replace_file => {
          write_file("kitchen/kitchen.json", "version {turn}")
          theirs = "version {turn}"
        }
        :remove_file => {
          main_host().edit_disk(disk => _ = disk.files.swap_remove("kitchen/kitchen.json"))
          theirs = none
        }
        :fill_disk | :clear_disk => {
          is_full = happening is :fill_disk
          main_host().edit_disk(disk => disk.free_bytes = if is_full { 0 } else { 1_000_000 })
        }
      }

      wait(3s)
      on_disk = read_file("kitchen/kitchen.json")
      if theirs is not none {
        expect on_disk == theirs
      } else if not is_full {
        for name in unsaved { expect on_disk?.contains(name) == true }
        unsaved.clear()
      }

      expect screen(cook).contains("NOT SAVED") == not unsaved.is_empty()
    }
  })
}

test "whatever fails, each current label has its file once the kitchen is open again"
    with scenarios {
  scenarios.run(main.main, autostart: false, () => {
    _ = simulate(() => {
      cook = start_command("kitchen", has_terminal: true)
      for keys in ["1aSoup\r", "py", "pyq"] {
        cook.type_text(keys)
        wait(1s)
      }

      cook.wait_for_exit(1m)
    })

    cook = start_command("kitchen", has_terminal: true)
    press(cook, "4", "q quit")
    wait(1s)
    for number in 1..=2 {
      is_listed = screen(cook).contains("current        {number}")
      expect is_listed == (read_file("kitchen/labels/{number}.txt") is not none)
    }
  })
}

test "a label whose dish is undone is unsafe, also after a restart" with scenarios {
  scenarios.run(main.main, autostart: false, () => {
    cook = start_command("--sample kitchen", has_terminal: true)
    press(cook, "aToast\raButter\r{up}pyuu", "Undone: Added Toast.")
    press(cook, "4", "UNSAFE         3")
    cook.type_text("q")
    expect cook.wait_for_exit(5s) == 0

    again = start_command("kitchen", has_terminal: true)
    press(again, "", "Fish pie")
    expect not screen(again).contains("Toast")
    press(again, "4", "UNSAFE         3")
    expect screen(again).contains("The dish was deleted")
  })
}

test "a meal is saved as it's given or taken back, so a kill doesn't lose that" with scenarios {
  scenarios.run(main.main, autostart: false, () => {
    first = start_command("--sample kitchen", has_terminal: true)
    press(first, "4{down}egygyg", "Gave label 2 to Diner A.")
    press(first, "{end}dy", "Took back label 2 from Diner B.")
    wait(1s)
    first.signal(:kill)

    second = start_command("kitchen", has_terminal: true)
    press(second, "4{down}e", " to Diner A")
    expect screen(second).contains(" to Diner C") and not screen(second).contains(" to Diner B")
  })
}

test "whatever fails, a NO that was saved is still to ring once its cause is undone"
    with scenarios {
  scenarios.run(main.main, autostart: false, () => {
    first = start_command("--sample kitchen", has_terminal: true)
    press(first, "4{down}e{end}g5x", "1 to ring")
    wait(1s)
    _ = simulate(() => {
      for keys in ["u", "3c", "q"] {
        first.type_text(keys)
        wait(1s)
      }

      first.wait_for_exit(1m)
    })

    press(start_command("kitchen", has_terminal: true), "R", "NO (Celery)")
  })
}

// Gives the meals of the cases on forgetting, and leaves the kitchen open on 2027-06-01. The
// machine's clock starts on 2027-03-01.
fn open_in_june() -> HostProcess {
  cook = start_command("--sample kitchen", has_terminal: true)
  press(cook, "", "Fish pie")
  for (days, rows, name) in [(1, 2, "A"), (0, 0, "B"), (1, 2, "A"), (90, 2, "A")] {
    move_clock(24h * days)
    press(
      cook,
      "4{down}e{down.repeat(rows)}g{if name == "B" { "y" } else { "" }}",
      "Gave label 2 to Diner {name}.",
    )
  }

  wait(1s)
  cook
}

test "forgetting, case 6: no file names a diner who's gone, once their meals are" with scenarios {
  scenarios.run(main.main, autostart: false, () => {
    cook = open_in_june()
    label = read_file("kitchen/labels/2.txt") else panic("it was printed")
    press(cook, "4{down}w5dydydy", "There's nobody here yet.")
    wait(1s)
    expect count_files_containing("Diner B") == 1
    press(cook, "F", "2027-03-03")
    press(cook, "\ry", "Forgot 2 meals.")
    wait(1s)
    cook.signal(:kill)
    expect count_files_containing("Diner B") == 0 and read_file("kitchen/labels/2.txt") == label

    again = start_command("kitchen", has_terminal: true)
    press(again, "4", "withdrawn      2")
    press(again, "{down}e", "Given 2027-06-01 to Diner A")
    expect screen(again).contains("Given 2027-03-03 to Diner A")
      and screen(again).count("Given") == 2
  })
}

test "whatever fails, old meals all go or all stay, and no file has them after a clean exit"
    with scenarios {
  scenarios.run(main.main, autostart: false, () => {
    cook = open_in_june()
    exit_code = simulate(() => {
      for keys in ["5F\r", "y", "q"] {
        cook.type_text(keys)
        wait(1s)
      }

      cook.wait_for_exit(1m)
    })

    again = start_command("kitchen", has_terminal: true)
    press(again, "4{down}e", "Given 2027-06-01 to Diner A")
    expect screen(again).contains("Given 2027-03-03 to Diner A")
    old_meals = screen(again).count("Given 2027-03-02")
    expect old_meals == 0 or (old_meals == 2 and exit_code != 0)
    if exit_code == 0 { expect count_files_containing("2027-03-02") == 0 }
  })
}

test "forgetting leaves no old meal in the file of a save that was cut short" with scenarios {
  scenarios.run(main.main, autostart: false, () => {
    cook = open_in_june()
    _ = simulate(() => {
      for keys in ["3o", "q"] {
        cook.type_text(keys)
        wait(1s)
      }

      cook.wait_for_exit(1m)
    })

    again = start_command("kitchen", has_terminal: true)
    press(again, "5F\ry", "Forgot 2 meals.")
    wait(1s)
    expect count_files_containing("2027-03-02") == 0
  })
}

// Presses Esc by itself, a fifth of a second before the next key.
fn press_escape(copy_of_dish: HostProcess) {
  copy_of_dish.type_text(escape)
  wait(200ms)
}

// Types the keys, and expects that nothing new is saved and that the screen has these words.
fn press_in_vain(copy_of_dish: HostProcess, keys: Str, expected: Str) {
  wait(1s)
  saved = read_file("k/kitchen.json")
  copy_of_dish.type_text(keys)
  wait(1s)
  expect read_file("k/kitchen.json") == saved
  expect screen(copy_of_dish).contains(expected)
}

test "Alt-F, Alt-D and Alt-B change no record, but Esc and then f are two keys" with scenarios {
  scenarios.run(main.main, autostart: false, () => {
    cook = start_command("--sample k", has_terminal: true)
    press(cook, "/stock cubes\r{right.repeat(8)}r", "Rename")
    press_in_vain(cook, alt('f'), "Rename")
    press_escape(cook)
    press_in_vain(cook, alt('f'), "Mustard: unknown · Stock cubes")

    press(cook, "/fish pie\r{down}aChedar", "+ New product: Chedar")
    press_in_vain(cook, alt('d'), "Add to Fish pie")
    press_escape(cook)
    press(cook, "5{left}{left}", "Milk: avoids · Diner A")
    press_in_vain(cook, "p{alt('b')}", "Phone number")
    press_escape(cook)

    press(cook, "/stock cubes\r{right.repeat(2)}r", "Rename")
    press_escape(cook)
    press(cook, "f", "Stock cubes is free of Mustard.")
    expect not screen(cook).contains("Rename")
  })
}

// The keys that lead from the sample's menu to each page, box and question, once there's a meal to
// ring, and words that are shown there.
const stops: List<(Text, Text)> = [
  ("", "Fish pie"),
  ("2", "Roux"),
  ("3", "Apples"),
  ("4", "UNSAFE"),
  ("5", "Diner A"),
  ("\r{down}", "Menu › Fish pie"),
  ("t", "Celery in Fish pie"),
  ("s", "Suggestions for"),
  ("/butter\rv{down}", "Approved in place of"),
  ("e", "Who can eat"),
  ("4e", "Label 2: "),
  ("5\r{end}", "Diners › Diner A"),
  ("R", "Who to ring"),
  ("?", "Esc close"),
  ("3r", "Rename"),
  ("5p", "Phone number"),
  ("\r{down}aChedar", "Add to Fish pie"),
  ("3/", "Find"),
  ("5F", "Forget the meals"),
  ("3d", "Delete Apples?"),
  ("p", "Print this label?"),
  ("s\r", "Make this swap?"),
  ("4{down}w", "Withdraw UNSAFE"),
  ("R\r", "Rung?"),
]

test "wherever the cook is, Alt with any letter changes no record and goes nowhere" with scenarios {
  (keys, words) = stops[each(0..stops.size)]
  scenarios.run(main.main, autostart: false, () => {
    cook = start_command("--sample k", has_terminal: true)
    press(cook, "4{down}e{end}g/carrots\rn1", "1 to ring")
    press(cook, keys, words)
    for letter in "abcdefghijklmnopqrstuvwxyzABCDEFGHIJKLMNOPQRSTUVWXYZ".chars {
      press_in_vain(cook, alt(letter), words)
    }

    expect cook.exit_code() is none
  })
}

test "a kitchen from before labels kept their products opens with the bad news" with scenarios {
  is_deleted = each(false, true)
  scenarios.run(main.main, autostart: false, () => {
    var records = sample.records(today())
    (soup, carrots) = (id_of(records.kitchen, "Lentil soup"), id_of(records.kitchen, "Carrots"))
    diner = records.kitchen.diners_by_name()[0]
    records.meals[meals.Serving { label: 2, diner, given_on: today() }] = meals.Meal {
      name: "Diner A",
      accepted: verdicts.Reasons {},
    }

    records.kitchen.remove_ingredient(soup, carrots)
    records.kitchen.set_mark(carrots, "Milk", :contains)
    if is_deleted { records.kitchen.delete(carrots) }
    for edit label in records.labels { label.products = none }
    write_file("k/kitchen.json", records.to_json())

    cook = start_command("k", has_terminal: true)
    press(cook, "4", if is_deleted { "out of date    2" } else { "UNSAFE         2" })
    press(cook, "R", if is_deleted { "nobody to ring" } else { "NO (Milk)" })
  })
}

// Opens a new sample kitchen in k, with the cursor on Carrots' Milk.
fn open_at_carrots() -> HostProcess {
  cook = start_command("--sample k", has_terminal: true)
  press(cook, "/carrots\r{right.repeat(milk)}", "Milk: free · Carrots")
  cook
}

fn expect_soup_to_contain_milk() {
  press(
    start_command("k", has_terminal: true),
    "{down}{right.repeat(milk)}",
    "Milk: contains · Lentil soup",
  )
}

test "nothing is saved in an empty folder that takes the kitchen's place" with scenarios {
  is_put_back = each(true, false)
  scenarios.run(main.main, autostart: false, () => {
    cook = open_at_carrots()
    io.rename("k", "k.away")
    io.make_folders("k")
    press(cook, "c", "NOT SAVED")
    wait(5s)
    if not is_put_back {
      cook.type_text("q")
      expect cook.wait_for_exit(5s) == 1 and cook.terminal_output().contains(`"name": "Carrots"`)
    }

    expect io.list_names("k").is_empty()
    if not is_put_back { return }

    io.rename("k.away", "k")
    expect becomes_true(5s, () => not screen(cook).contains("NOT SAVED"))
    cook.type_text("q")
    expect cook.wait_for_exit(5s) == 0
    expect_soup_to_contain_milk()
  })
}

test "saving resumes when the folder comes back, unless it has another kitchen" with scenarios {
  is_another = each(false, true)
  scenarios.run(main.main, autostart: false, () => {
    cook = open_at_carrots()
    theirs = (read_file("k/kitchen.json") else panic("it's saved")).replace("Sugar", "Honey")
    io.rename("k", "k.away")
    press(cook, "c", "NOT SAVED")
    wait(5s)
    if is_another { write_file("k.away/kitchen.json", theirs) }
    io.rename("k.away", "k")

    expect becomes_true(5s, () => not screen(cook).contains("NOT SAVED")) == not is_another
    cook.type_text("q")
    expect cook.wait_for_exit(5s) == if is_another { 1 } else { 0 }
    if is_another {
      expect read_file("k/kitchen.json") == theirs
    } else {
      expect_soup_to_contain_milk()
    }
  })
}
