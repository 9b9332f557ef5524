// The example in README.md, key for key.
import ./desk { sample_desk }
import ./keyboard { down, left, right }

test "the example marks a product, follows it to a dish, and finds the unsafe label" {
  var desk = sample_desk((80, 24))
  expect desk.press("").contains("1 out of date, 1 unsafe")

  marked = desk.press("/carrots\r{right.repeat(6)}c")
  expect marked.contains("2 out of date, 2 unsafe")
  expect marked.contains(
    "Carrots                  F   F   F   F   F   F   C  [F]  F   F   F   F   F   F"
  )

  expect desk.press("1{down}{left}").lines()[2..5] == [
    "                        Cel Cru Egg Fis Glu Lup Mil Mol Mus Pea Ses Soy Sul Tre",
    "Fish pie (short)         F   M   F   C   C   M   C   F   F   F   F   M   F   F",
    "Lentil soup              C   F   F   F   M   F  [C]  F   ?   F   F   ?   F   F",
  ]
  expect desk.press("t").lines()[1..4]
    == ["Menu › Milk in Lentil soup", "Lentil soup  contains", "└ Carrots  contains (on its label)"]
  expect desk.press("4").lines()[2..4]
    == ["UNSAFE         2  2027-01-08  Lentil soup", "    Milk: was free, now contains"]

  expect desk.press("py").contains("Label 3 goes to labels/3.txt")
  expect desk.press("wy").contains("Withdrew label 2.")
}
