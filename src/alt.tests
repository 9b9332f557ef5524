// Alt with a letter changes no record. A Desk never sends Alt, so these tests run the real main.
import server/scenarios { HostProcess, read_file, start_command, wait }
import ./keyboard { alt, down, end, escape, left, right }
import ./machine { press, screen }
import ./main

// Presses Esc by itself, a fifth of a second before the next key.
fn press_escape(copy_of_dish: HostProcess) {
  copy_of_dish.type_text(escape)
  wait(200ms)
}

// Types the keys, and expects that nothing new is saved and that the screen has these words.
fn press_in_vain(copy_of_dish: HostProcess, keys: Str, expected: Str) {
  wait(1s)
  saved = read_file("k/kitchen.json")
  copy_of_dish.type_text(keys)
  wait(1s)
  expect read_file("k/kitchen.json") == saved
  expect screen(copy_of_dish).contains(expected)
}

test "Alt-F, Alt-D and Alt-B change no record, but Esc and then f are two keys" with scenarios {
  scenarios.run(main.main, autostart: false, () => {
    cook = start_command("--sample k", has_terminal: true)
    press(cook, "/stock cubes\r{right.repeat(8)}r", "Rename")
    press_in_vain(cook, alt('f'), "Rename")
    press_escape(cook)
    press_in_vain(cook, alt('f'), "Mustard: unknown · Stock cubes")

    press(cook, "/fish pie\r{down}aChedar", "+ New product: Chedar")
    press_in_vain(cook, alt('d'), "Add to Fish pie")
    press_escape(cook)
    press(cook, "5{left}{left}", "Milk: avoids · Diner A")
    press_in_vain(cook, "p{alt('b')}", "Phone number")
    press_escape(cook)

    press(cook, "/stock cubes\r{right.repeat(2)}r", "Rename")
    press_escape(cook)
    press(cook, "f", "Stock cubes is free of Mustard.")
    expect not screen(cook).contains("Rename")
  })
}

// The keys that lead from the sample's menu to each page, box and question, once there's a meal to
// ring, and words that are shown there.
const stops: List<(Text, Text)> = [
  ("", "Fish pie"),
  ("2", "Roux"),
  ("3", "Apples"),
  ("4", "UNSAFE"),
  ("5", "Diner A"),
  ("\r{down}", "Menu › Fish pie"),
  ("t", "Celery in Fish pie"),
  ("s", "Suggestions for"),
  ("/butter\rv{down}", "Approved in place of"),
  ("e", "Who can eat"),
  ("4e", "Label 2: "),
  ("5\r{end}", "Diners › Diner A"),
  ("R", "Who to ring"),
  ("?", "Esc close"),
  ("3r", "Rename"),
  ("5p", "Phone number"),
  ("\r{down}aChedar", "Add to Fish pie"),
  ("3/", "Find"),
  ("5F", "Forget the meals"),
  ("3d", "Delete Apples?"),
  ("p", "Print this label?"),
  ("s\r", "Make this swap?"),
  ("4{down}w", "Withdraw UNSAFE"),
  ("R\r", "Rung?"),
]

test "wherever the cook is, Alt with any letter changes no record and goes nowhere" with scenarios {
  (keys, words) = stops[each(0..stops.size)]
  scenarios.run(main.main, autostart: false, () => {
    cook = start_command("--sample k", has_terminal: true)
    press(cook, "4{down}e{end}g/carrots\rn1", "1 to ring")
    press(cook, keys, words)
    for letter in "abcdefghijklmnopqrstuvwxyzABCDEFGHIJKLMNOPQRSTUVWXYZ".chars {
      press_in_vain(cook, alt(letter), words)
    }

    expect cook.exit_code() is none
  })
}
