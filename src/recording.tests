// Recording products, recipes and allergens from the keyboard.
import ./desk { Desk, cells }
import ./fixtures { Slot, pie_kitchen }
import ./keyboard { down, escape, key_for, right, to_cell }
import ./kitchen { Kitchen, Mark }

test "a product is added with blanks, and its label is typed in one run" {
  var desk = Desk.new(Kitchen.new())
  expect cells(desk.press("aButter\r"), "Butter") == "? ? ? ? ? ? ? ? ? ? ? ? ? ?"
  screen = desk.press("ffbf{right}mc")
  expect cells(screen, "Butter") == "F F ? F ? M C ? ? ? ? ? ? ?"
  expect screen.contains("Butter contains Milk.")
}

test "a dish is built from a recipe and a new product" {
  var desk = Desk.new(pie_kitchen())
  expect cells(desk.press("aGratin\r"), "Gratin") == "? ? ? ? ? ? ? ? ? ? ? ? ? ?"
  expect cells(desk.press("aroux\r"), "Gratin") == "F F F F C F C F F F F M F F"
  screen = desk.press("aLeek\r")
  expect screen.contains("Menu › Gratin")
  expect cells(screen, "Gratin") == "? ? ? ? C ? C ? ? ? ? M? ? ?"
  expect cells(desk.press("d{escape}"), "Gratin") == "F F F F C F C F F F F M F F"
}

test "a loop is refused, and a recipe can't be marked by hand" {
  var desk = Desk.new(pie_kitchen())
  expect desk.press("f").contains("That's a recipe.")
  screen = desk.press("/roux\rapie\r")
  expect screen.contains("can't include itself")
  expect desk.state.kitchen.foods == pie_kitchen().foods
}

test "a sauce can be put on the menu" {
  var desk = Desk.new(pie_kitchen())
  expect not desk.press("").contains("Sauce")
  expect cells(desk.press("/sauce\ro1"), "Sauce") == "? F F F C F C F F F F M? F F"
}

test "a new delivery makes the dish unknown until its label is typed in" {
  var desk = Desk.new(pie_kitchen())
  expect cells(desk.press("/potato\rn1"), "Pie") == "? ? ? ? C ? C ? ? ? ? M? ? ?"
  screen = desk.press("/potato\rn{"f".repeat(14)}1")
  expect cells(screen, "Pie") == "? F F F C F C F F F F M? F F"
}

test "a run of f stops at a warning, which takes a yes to overrule" {
  var desk = Desk.new(pie_kitchen())
  expect desk.press("/butter\r{"f".repeat(14)}").contains("Butter has a warning for Milk.")
  expect cells(desk.press("n"), "Butter") == "F F F F F F C F F F F F F F"
  expect cells(desk.press("fy"), "Butter") == "F F F F F F F F F F F F F F"
}

test "a product that has run out keeps its marks, and its dishes are short" {
  var desk = Desk.new(pie_kitchen())
  expect desk.press("/flour\ro").contains("Flour (out)")
  expect cells(desk.press("1"), "Pie (short)") == "? F F F C F C F F F F M? F F"
}

test "only a food that no recipe uses can be deleted" {
  var desk = Desk.new(pie_kitchen())
  expect desk.press("/flour\rdy").contains("Roux still uses it.")
  expect desk.press("1dy").contains("Deleted Pie.")
  expect desk.state.kitchen.find("Pie") is none and desk.state.kitchen.foods.size == 6
}

test "a new allergen is unknown everywhere, even if it was tracked before" {
  var desk = Desk.new(pie_kitchen())
  expect cells(desk.press("AKiwi\r"), "Pie") == "? F F F C F C F F F F M? F F ?"
  expect desk.press("Akiwi \r").contains("There's already")
  _ = desk.press(escape)

  desk = Desk.new(pie_kitchen())
  expect cells(desk.press("{right}{right}Dy"), "Pie") == "? F F C F C F F F F M? F F"
  expect cells(desk.press("AEggs\r"), "Pie") == "? F F C F C F F F F M? F F ?"
}

test "the last allergen can't be dropped" {
  var desk = Desk.new(pie_kitchen())
  expect desk.press("Dy".repeat(14)).contains("at least one allergen")
}

// The foods are P0 to P3, which are products, and R0 to R3, which are recipes.
type Action =
  | mark(product: Slot, column: Slot, Mark?)
  | deliver(product: Slot)
  | add_product(recipe: Slot, product: Slot)
  | add_recipe(recipe: Slot, inner: Slot)
  | take_out(recipe: Slot, position: Slot)
  | undo

type Actions = List<Action> where it.size <= 25

// What the cook has recorded, as it might be kept on paper.
data Notebook { marks: Map<(Text, Slot), Mark> = Map(), recipes: Map<Text, List<Text>> = Map() }

fn Notebook.listed(self, name: Str) -> List<Text> { @recipes.get(name) else [] }

fn Notebook.includes(self, outer: Str, inner: Str) -> Bool {
  outer == inner or @listed(outer).any(name => @includes(name, inner))
}

fn Notebook.add(edit self, recipe: Str, name: Str) -> Text {
  if not @includes(name, recipe) { @recipes.get_or_insert(recipe, []).push_unique(name) }
  "1/{recipe}\ra{name}\r{escape}"
}

// Makes the change on paper, and returns the keys that should make it in the program.
fn Notebook.apply(edit self, action: Action) -> Text {
  match action {
    :mark(slot, column, mark) => {
      cell = ("P{slot}", column)
      needs_yes = mark == :free and @marks.get(cell) is some(:contains | :may_contain)
      if mark is some(recorded) { @marks[cell] = recorded } else { _ = @marks.swap_remove(cell) }
      key = key_for(mark)
      "{to_cell("P{slot}", column)}{key}{if needs_yes { "y" } else { "" }}"
    }
    :deliver(slot) => {
      @marks.retain((cell, _) => cell.0 != "P{slot}")
      "3/P{slot}\rn"
    }
    :add_product(outer, slot) => @add("R{outer}", "P{slot}")
    :add_recipe(outer, inner) => @add("R{outer}", "R{inner}")
    :take_out(outer, position) => {
      if position >= @listed("R{outer}").size { return "" }
      _ = @recipes["R{outer}"].remove(position)
      "1/R{outer}\r{down.repeat(position + 1)}d"
    }
    :undo => "u"
  }
}

test "the keys record just what a notebook would" (actions: Actions) {
  var desk = Desk.new(Kitchen.new())
  _ = desk.press("aP0\raP1\raP2\raP3\r1aR0\r1aR1\r1aR2\r1aR3\r")
  desk = Desk.new(copy desk.state.kitchen)

  var book = Notebook {}, earlier = List<Notebook>()
  for action in actions {
    before = copy book
    _ = desk.press(book.apply(action))
    if action is :undo {
      book = earlier.pop() else before
    } else if book != before or action is :mark(_, _, _) | :deliver(_) {
      earlier.push(before)
    }

    made = desk.state.kitchen
    expect made.foods.size == 8
    for _, food in made.foods {
      expect food.ingredients().map(id => Text(made.name(id))) == book.listed(food.name)
      for column, allergen in made.allergens {
        expected = if Slot.of(column) is some(slot) {
          book.marks.get((food.name, slot))
        } else {
          none
        }

        expect food.mark(allergen) == expected
      }
    }
  }
}
