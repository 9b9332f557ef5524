// What's on the disk after a kill, a full disk, any other fault, or another program's write.
import server/scenarios { becomes_true, main_host, read_file, start_command, wait, write_file }
import ./keyboard { down, end, up }
import ./machine { press, screen }
import ./main

test "a second copy is kept out, and a kill doesn't lose the last change" with scenarios {
  scenarios.run(main.main, autostart: false, () => {
    first = start_command("kitchen", has_terminal: true)
    press(first, "aRice\r", "Added Rice.")
    second = start_command("kitchen", has_terminal: true)
    second.type_text("aBeans\r")
    expect second.wait_for_exit(1s) == 1 and screen(second).contains("already open")

    first.signal(:kill)
    third = start_command("kitchen", has_terminal: true)
    press(third, "3", "Rice")
    expect not screen(third).contains("Beans")
  })
}

test "a save that failed is made up for once there's room" with scenarios {
  scenarios.run(main.main, autostart: false, () => {
    cook = start_command("kitchen", has_terminal: true)
    press(cook, "1aSoup\r", "Added Soup.")
    main_host().edit_disk(disk => disk.free_bytes = 0)
    press(cook, "py", "NOT SAVED")
    expect read_file("kitchen/labels/1.txt") is none

    main_host().edit_disk(disk => disk.free_bytes = 1_000_000)
    expect becomes_true(5s, () => not screen(cook).contains("NOT SAVED"))
    expect read_file("kitchen/labels/1.txt") is not none
  })
}

test "whatever fails, the kitchen opens again and knows of every label file" with scenarios {
  scenarios.run(main.main, autostart: false, () => {
    exit_code = simulate(() => {
      cook = start_command("kitchen", has_terminal: true)
      for keys in ["1aSoup\r", "py", "aLeek\r", "q"] {
        cook.type_text(keys)
        wait(1s)
      }

      cook.wait_for_exit(1m)
    })

    has_label = read_file("kitchen/labels/1.txt") is not none
    expect has_label or exit_code != 0
    press(
      start_command("kitchen", has_terminal: true),
      "4",
      if has_label { "Label 1, printed" } else { "Labels" },
    )
  })
}

test "whatever fails, a change is on the disk after a clean exit" with scenarios {
  scenarios.run(main.main, autostart: false, () => {
    exit_code = simulate(() => {
      cook = start_command("kitchen", has_terminal: true)
      for keys in ["aRice\r", "cq"] {
        cook.type_text(keys)
        wait(1s)
      }

      cook.wait_for_exit(1m)
    })

    if exit_code == 0 {
      press(start_command("kitchen", has_terminal: true), "3", "Celery: contains · Rice")
    }
  })
}

test "a kitchen that's put in the folder while it's open isn't saved over" with scenarios {
  scenarios.run(main.main, autostart: false, () => {
    cook = start_command("kitchen", has_terminal: true)
    press(cook, "aRice\r", "Added Rice.")
    wait(1s)
    theirs = (read_file("kitchen/kitchen.json") else panic("it's saved")).replace("Rice", "Beans")
    write_file("kitchen/kitchen.json", theirs)

    press(cook, "aLeek\r", "Added Leek.")
    wait(5s)
    expect read_file("kitchen/kitchen.json") == theirs
    expect screen(cook).contains("NOT SAVED")

    cook.type_text("q")
    expect cook.wait_for_exit(5s) == 1 and cook.terminal_output().contains(`"name": "Leek"`)
    expect read_file("kitchen/kitchen.json") == theirs
  })
}

type Happening = add_product | replace_file | remove_file | fill_disk | clear_disk
type Happenings = List<Happening> where it.size <= 8

test "a save keeps the cook's work and anyone else's, or says that it can't" (
  happenings: Happenings,
) with scenarios {
  scenarios.run(main.main, autostart: false, () => {
    cook = start_command("kitchen", has_terminal: true)
    press(cook, "", "Pantry")
    var theirs: Text? = none, unsaved = List<Text>(), is_full = false
    for turn, happening in happenings {
      match happening {
        :add_product => {
          press(cook, "aTin {turn}\r", "Added Tin {turn}.")
          unsaved.push("Tin {turn}")
        }
        :replace_file => {
          write_file("kitchen/kitchen.json", "version {turn}")
          theirs = "version {turn}"
        }
        :remove_file => {
          main_host().edit_disk(disk => _ = disk.files.swap_remove("kitchen/kitchen.json"))
          theirs = none
        }
        :fill_disk | :clear_disk => {
          is_full = happening is :fill_disk
          main_host().edit_disk(disk => disk.free_bytes = if is_full { 0 } else { 1_000_000 })
        }
      }

      wait(3s)
      on_disk = read_file("kitchen/kitchen.json")
      if theirs is not none {
        expect on_disk == theirs
      } else if not is_full {
        for name in unsaved { expect on_disk?.contains(name) == true }
        unsaved.clear()
      }

      expect screen(cook).contains("NOT SAVED") == not unsaved.is_empty()
    }
  })
}

test "whatever fails, each current label has its file once the kitchen is open again"
    with scenarios {
  scenarios.run(main.main, autostart: false, () => {
    _ = simulate(() => {
      cook = start_command("kitchen", has_terminal: true)
      for keys in ["1aSoup\r", "py", "pyq"] {
        cook.type_text(keys)
        wait(1s)
      }

      cook.wait_for_exit(1m)
    })

    cook = start_command("kitchen", has_terminal: true)
    press(cook, "4", "q quit")
    wait(1s)
    for number in 1..=2 {
      is_listed = screen(cook).contains("current        {number}")
      expect is_listed == (read_file("kitchen/labels/{number}.txt") is not none)
    }
  })
}

test "a label whose dish is undone is unsafe, also after a restart" with scenarios {
  scenarios.run(main.main, autostart: false, () => {
    cook = start_command("--sample kitchen", has_terminal: true)
    press(cook, "aToast\raButter\r{up}pyuu", "Undone: Added Toast.")
    press(cook, "4", "UNSAFE         3")
    cook.type_text("q")
    expect cook.wait_for_exit(5s) == 0

    again = start_command("kitchen", has_terminal: true)
    press(again, "", "Fish pie")
    expect not screen(again).contains("Toast")
    press(again, "4", "UNSAFE         3")
    expect screen(again).contains("The dish was deleted")
  })
}

test "a meal is saved as it's given or taken back, so a kill doesn't lose that" with scenarios {
  scenarios.run(main.main, autostart: false, () => {
    first = start_command("--sample kitchen", has_terminal: true)
    press(first, "4{down}egygyg", "Gave label 2 to Diner A.")
    press(first, "{end}dy", "Took back label 2 from Diner B.")
    wait(1s)
    first.signal(:kill)

    second = start_command("kitchen", has_terminal: true)
    press(second, "4{down}e", " to Diner A")
    expect screen(second).contains(" to Diner C") and not screen(second).contains(" to Diner B")
  })
}

test "whatever fails, a NO that was saved is still to ring once its cause is undone"
    with scenarios {
  scenarios.run(main.main, autostart: false, () => {
    first = start_command("--sample kitchen", has_terminal: true)
    press(first, "4{down}e{end}g5x", "1 to ring")
    wait(1s)
    _ = simulate(() => {
      for keys in ["u", "3c", "q"] {
        first.type_text(keys)
        wait(1s)
      }

      first.wait_for_exit(1m)
    })

    press(start_command("kitchen", has_terminal: true), "R", "NO (Celery)")
  })
}
