# Notes

## Rules that must always hold
1. A dish is shown as free of an allergen only when every ingredient at every depth is recorded as
   free of it.
2. A blank always means unknown, and that stays visible on the menu and on the label.
3. Every mark on a dish can be traced to all of the ingredients that cause it.
4. A suggested substitute is approved, is in the pantry, and displays every new allergen or
   uncertainty that it would introduce.
5. A printed label that no longer matches its dish is listed as out of date until I withdraw it.
6. An ingredient never drops out of a recipe unless I take it out of that recipe.
7. What I record is saved in my kitchen's own folder, or I'm told that it isn't. No label is printed
   without being recorded.
8. A kitchen that was saved by any earlier version of the program opens.
9. A food is only added to a recipe, or approved, if I typed its whole name, chose it, or agreed to
   the swap.
10. A label in use is UNSAFE whenever it understates a product that it was printed with, even one
    that has left its dish. Deleting a food or dropping an allergen never takes UNSAFE off any label
    that's in use.
11. A dish is OK for a diner only when, for every tracked allergen, it's recorded as free or they're
    recorded as able to eat it.
12. A meal to ring with a NO stays listed and counted until I mark it as rung.
13. No meal is forgotten without my yes, to a question that shows just how many will go. One that
    was given on or after the date that I typed is never forgotten or changed.
14. Alt with a letter never changes a record.

## Other rules
These are the rules that neither SPEC.md nor README.md gives.

### The screen and the cursor
- The screen is made for 40 by 12 or more. Where room is short, hints for keys, a mark's sources and
  a label's ingredients give way to the table, the warnings and the counts of labels out of date and
  meals to ring. A long notice takes a second line, and the tabs lose their spaces. The exception is
  a long NOT SAVED banner, which at 40 by 12 can leave the table no rows.
- The column that sums up the allergens that don't fit shows F only if they're all free. In the
  diners' table it shows each of X and ? that's among them, or else E.
- The box that `m` opens scrolls and changes nothing. It's offered for a suggestion, a label, a
  verdict, a meal or a line of a trace that's too tall for its list.
- The cursor stays on its food, label, diner, meal and allergen when a change reorders them, also on
  the pages that Esc goes back to. It keeps its position instead after `w`, if its row has gone, and
  in a trace or a list of suggestions. So it can be on another food after Esc goes back to those.
- A new product, delivery or diner puts the cursor on the first allergen, ready for its marks.
- Undo goes back through the last 100 changes since the program started, and is never refused. It
  covers phone numbers, but never touches labels, meals or what's been accepted. A mark that was
  there already counts as a change. On the page where a change was made, undoing it puts the cursor
  back too.

### Foods and allergens
- A new kitchen starts with the 14 allergens that the UK and the EU require.
- A new allergen is blank for every product and diner. Dropping one erases its marks. The last can't
  be dropped, nor one that anyone avoids: that refusal names one such diner.
- A dish that contains an allergen shows just that, whatever is blank. Its trace lists the blanks.
- A recipe with no ingredients is unknown for every allergen, and so adds an unknown to any dish.
- A recipe can't be marked by hand.
- Changing "contains" or "may contain" to "free" asks for a yes, as does changing a diner's "avoids"
  to "can eat".
- A product that's out of stock keeps its marks, and they still count. A new delivery is in stock.
- A food that a recipe uses can't be deleted. Deleting one withdraws its approvals.

### Names
- Names that differ only in case, in the kind or number of spaces between words, or in invisible
  characters are the same name, and one with nothing visible is blank. No two foods can be given the
  same name, nor two allergens, nor two diners. A name is kept as it was typed.
- A kitchen that was saved with twins that differ in spaces or invisible characters keeps all of
  them. A food's twin can be renamed, and an allergen's dropped. Find tells them apart.
- In the box that adds an ingredient or approves a substitute, a food starts out selected only if
  its whole name is typed and it has no twin, and a new product only if no food matches. Otherwise
  Enter says to choose, by Down or a click. Any change to the text clears the choice. Find starts
  with its first match selected.
- A phone number is any one line.

### Substitutes
- Whoever is at the keyboard may approve a substitute. There are no accounts.
- An approval goes one way, and holds for every recipe. A recipe can be a substitute, and is in the
  pantry if all of its products are in stock, as an empty one's are.
- A swap changes one recipe, and so every dish that includes that recipe.
- A substitute is compared with the ingredient that it replaces, not with the dish. A different kind
  of risk is new even if it's weaker, such as "unknown" in place of "contains".
- Suggestions for what has run out come first, then those that remove the selected allergen, and
  then those with the fewest new warnings.

### Labels
- A label counts as printed once it's recorded, since the program can't tell if it reached paper.
- A label that's out of date is current again if its dish changes back. An unsafe one is never
  current, even if a reprint would read the same.
- An allergen that's dropped and added again in another spelling of the same name counts as listed.
  A label's "free" isn't held against a twin of its allergen while both are tracked.
- A product that a label was printed with and that's gone is all unknown. A recipe that was empty
  isn't one of its products.
- A label from an older version gets its products whether it's withdrawn or not. Matching them by
  name takes in both of two twins, and never a recipe.
- A label's differences have the dangers first. They start with each product that has left and makes
  it unsafe, by its present name, with those allergens. The question that withdraws an unsafe label
  shows them, with its number and its dish.
- Printing a new label doesn't withdraw the old one, which may still be on meals. A withdrawn label
  stays at the end of the list, and `w` puts it back in use. A label's file is never removed.
- A food with a label in use can't be deleted, however that label stands, though it can be taken off
  the menu. An allergen can't be dropped while a label in use is unsafe for it. These refusals, and
  the one for a label's product, come after the yes. Each gives the lowest five of those labels'
  numbers and a count of any more.
- Neither a withdrawn label nor one whose dish is gone, as after undo, stops an allergen from being
  dropped. One that's put back in use after the allergen that made it unsafe was dropped is just out
  of date.

### Diners and meals
- A verdict shows all of its reasons. If the menu is empty, every diner is flagged.
- A dish's list of diners has NO, CHECK and then OK, each by name. A label's list judges the dish as
  it is now, and says so if the label isn't current. Its meals follow, the newest first.
- The cursor goes on to the next diner once a meal is recorded. Taking a meal back asks for a yes.
- When a meal is judged, a dish that's gone is all unknown, and a diner who's gone is all blank.
  Their meals keep the last name that they had, but no phone number. A new diner of that name is
  someone else.
- A NO stays until it's accepted, even if its allergen is no longer tracked.
- What's accepted stays accepted for that meal, in any spelling of the allergen's name. Accepting a
  NO covers a later CHECK for that allergen, but accepting a CHECK doesn't cover a later NO.
- If a new CHECK brings back a meal whose NO has been rung, it's listed with that NO too, and among
  the NOs, but it goes when the CHECK does.
- The meals to ring are listed NO first, and then newest first, each with all of its reasons,
  accepted or not. Marking one as rung asks for a yes.
- A meal to ring can't be taken back, nor its label withdrawn. Both are refused without a question.
- A diner can't be deleted while they have a meal whose label is in use. That's refused after the
  yes.

### Forgetting old meals
- A date that isn't written as 2027-03-03, doesn't exist or is after today is refused, and the box
  stays open. Spaces around it are ignored.
- The question shows the date. If no meal would go, the box closes and says so instead. Both count
  any old meals that are kept to ring, and so does the notice after a yes.
- A meal is forgotten even if its label is withdrawn or its diner is gone. It's then gone from every
  list and from what's saved, and no longer stops its diner from being deleted. Undo passes over
  that, to the change before.

### Saving
- Only one copy of the program can have a folder open.
- A save that fails is tried again every two seconds. If it still fails on quitting, the records are
  printed and the exit code is 1.
- If something else changes kitchen.json while it's open, saves fail until the file is moved away.
  To keep that file instead, quit and open the folder again.
- However many saves have failed, the next try works once kitchen.json is back as the last good save
  left it, or as any failed one since may have.
- While the folder is gone, or another with no kitchen.json is in its place, saves fail, and nothing
  is written or made there. A folder that has kitchen.json as the program last left it is the
  kitchen's own from then on.
- A folder isn't opened if labels/ has a number beyond the last on record, as after an old backup is
  put back. The cook has to find newer records, or recall those labels and move their files away.
- If a current label that's in use has no file, as after a kill, it's written at the next start.
  No other label's is.
