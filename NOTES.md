# Notes

## Open questions
- **Should `g` refuse a meal for a product that has left its dish?** It doesn't, since the ticket
  leaves verdicts alone. It only matters if another product has taken that one's name and place, so
  that the label is still current. A NO from the old product then makes the meal to ring at once.
- **Should an exact copy of the folder count as the kitchen's own?** It does, if it takes the
  folder's place while that's open. It can't be told from a drive that's mounted again, where saving
  has to resume. If the first folder then comes back, it lacks the changes that went to the copy,
  and nothing says so until the next save is refused.

## Rules that must always hold
1. A dish is shown as free of an allergen only when every ingredient at every depth is recorded as
   free of it.
2. A blank always means unknown, and that stays visible on the menu and on the label.
3. Every mark on a dish can be traced to all of the ingredients that cause it.
4. A suggested substitute is approved, is in the pantry, and displays every new allergen or
   uncertainty that it would introduce.
5. A printed label that no longer matches its dish is listed as out of date until I withdraw it.
6. An ingredient never drops out of a recipe unless I take it out of that recipe.
7. What I record is saved, or I'm told that it isn't. No label is printed without being recorded.
8. Every kitchen that opens today still opens.
9. A food is only added to a recipe, or approved, if I typed its whole name, chose it, or agreed to
   the swap.
10. Deleting a food or dropping an allergen never takes UNSAFE off a label that's in use.
11. A dish is OK for a diner only when, for every tracked allergen, it's recorded as free or they're
    recorded as able to eat it.
12. A meal to ring with a NO stays listed and counted until I mark it as rung.
13. A meal given on or after the date that I typed is never forgotten or changed.
14. No meal is forgotten without my yes, and the question shows just how many will go.
15. Alt with a letter never changes a record.
16. A label in use is UNSAFE whenever it understates a product that it was printed with, even one
    that has left its dish.
17. What I record is saved in my kitchen's own folder, or I'm told that it isn't.

## Other rules
- A new kitchen starts with the 14 allergens that the UK and the EU require.
- A dish that contains an allergen shows just that, whatever is blank. Its trace lists the blanks.
- Whoever is at the keyboard may approve a substitute. There are no accounts.
- A label counts as printed once it's recorded, since the program can't tell if it reached paper.
- A recipe with no ingredients is unknown for every allergen, and so adds an unknown to any dish.
  It counts as in the pantry, so it can be suggested.
- If the allergens don't all fit across the screen, a last column, such as "+8", stands for the
  rest. It shows each of C, M and ? that's among them, and F only if they're all free.
- The screen is made for 40 by 12 or more. Where room is short, hints for keys, a mark's sources and
  a label's ingredients give way to the table, the warnings and the counts of labels out of date and
  meals to ring. A long notice takes a second line, and the tabs lose their spaces.
- If the selected suggestion, label, verdict, meal or line of a trace is too tall for its list, a
  line below says so. Then `m` shows it in a box that scrolls and changes nothing.
- The cursor stays on its food, label, diner, meal and allergen when a change reorders them, also on
  the pages that Esc goes back to. Only after `w`, or if its row has gone, does it keep its
  position.
- A recipe can't be marked by hand, or include itself at any depth.
- A food that a recipe uses can't be deleted. Deleting one withdraws its approvals.
- A food with a label in use can't be deleted, however that label stands, though it can be taken off
  the menu. Nor can a product that a label in use was printed with. An allergen can't be dropped
  while a label in use is unsafe for it. Each refusal comes after the yes, and gives the lowest five
  of those labels' numbers and a count of any more.
- A withdrawn label doesn't hold on to its allergen. If it's put back in use after the allergen that
  made it unsafe was dropped, it's just out of date.
- Names that differ only in case, in the kind or number of spaces between words, or in invisible
  characters are the same name, and one with nothing visible is blank. No two foods can be given the
  same name, nor two allergens, nor two diners. A name is kept as it was typed.
- A kitchen that was saved with twins that differ in spaces or invisible characters opens with all
  of them. A food's twin can be renamed, and an allergen's dropped. Find tells them apart.
- In the box that adds an ingredient or approves a substitute, a food starts out selected only if
  its whole name is typed and it has no twin, and a new product only if no food matches. Otherwise
  Enter says to choose, by Down or a click. Any change to the text clears the choice. Find starts
  with its first match selected.
- Changing "contains" or "may contain" to "free" asks for a yes.
- A product that's out of stock keeps its marks, and they still count. A new delivery is in stock.
- A new allergen is blank for every product and diner. Dropping one erases its marks. The last can't
  be dropped, nor one that anyone avoids: that refusal names one such diner.
- An approval goes one way, and holds for every recipe. A recipe can be a substitute, and is in the
  pantry if all of its products are in stock.
- A swap changes one recipe, and so every dish that includes that recipe.
- A substitute is compared with the ingredient that it replaces, not with the dish. A different kind
  of risk is new even if it's weaker, such as "unknown" in place of "contains".
- Suggestions for what has run out come first, then those that remove the selected allergen, and
  then those with the fewest new warnings.
- A label is out of date if its dish's name, products or answers differ from what it says, or if the
  tracked allergens do. It's current again if they change back.
- A label is also unsafe if it says "free" where the dish no longer is, doesn't say "contains"
  where the dish now does, or doesn't list a tracked allergen that the dish may contain. An allergen
  that's dropped and added again in another spelling of the same name counts as listed. A label's
  "free" isn't held against a twin of its allergen while both are tracked.
- For whether a label in use is unsafe, and who's to ring, each product that it was printed with
  counts as if it were still in the dish, by its present marks and under any name. One that's gone
  is all unknown. A recipe that was empty isn't a product. The dish's own marks, traces and verdicts
  don't count them.
- A label that was saved without its products gets them by name when it's first opened, withdrawn or
  not. That takes in both of two twins, and never a recipe.
- An unsafe label is never current, even if a reprint would read the same. Its differences start
  with each product that has left and makes it unsafe, by its present name, with those allergens.
- A label in use whose dish is gone is unsafe, since nothing can check it, but it doesn't stop any
  allergen from being dropped. Undo can take a dish away, and is never refused.
- Printing a new label doesn't withdraw the old one, which may still be on meals. A withdrawn label
  stays at the end of the list, and can be put back in use. A label's file is never removed.
- Withdrawing an unsafe label asks for a yes, and shows its number, its dish and how it differs,
  with the dangers first. Any other is withdrawn, and any is put back in use, by one key.
- A folder isn't opened if labels/ has a number beyond the last on record, as after an old backup is
  put back. The cook has to find newer records, or recall those labels and move their files away.
- If a current label that's in use has no file, as after a kill, it's written at the next start.
  No other label's is.
- Undo goes back through the last 100 changes since the program started, and never touches labels,
  meals or what's been accepted. A mark that was there already counts as a change. On the page where
  a change was made, undoing it puts the cursor back too.
- A new product, delivery or diner puts the cursor on the first allergen, ready for its marks.
- Only one copy can have a folder open. If a save fails, a banner says so and it's tried every two
  seconds. If it still fails on quitting, the records are printed and the exit code is 1.
- If something else changes kitchen.json while it's open, saves fail in that way until the file is
  moved away. To keep that file instead, quit and open the folder again.
- However many saves have failed, the next try works once kitchen.json is back as the last good save
  left it, or as any failed one since may have.
- If the folder is gone, or another with no kitchen.json is in its place, saves fail in that way
  too, and nothing is written or made there. A folder that has kitchen.json as the program last left
  it is the kitchen's own from then on.

### Diners and meals
- A diner avoids an allergen, can eat it, or is blank for it, as a new diner is for all. Changing
  "avoids" to "can eat" asks for a yes. A phone number is any one line, and undo covers it too.
- An allergen is a reason if the dish isn't free of it and the diner isn't marked "can eat". It's NO
  if they avoid it and the dish contains or may contain it, and otherwise CHECK. The verdict is the
  worst reason, or OK, and shows all of its reasons.
- Anyone with no OK dish on the menu is flagged, and so everyone is if the menu is empty.
- A dish's list of diners has NO, CHECK and then OK, each by name. A label's list judges the dish as
  it is now, and says so if the label isn't current. Its meals follow, the newest first.
- Only a label that's current and in use can be given, and only once a day to each diner. NO is
  refused, and CHECK asks for a yes, which accepts the reasons shown. The cursor goes on to the next
  diner once the meal is recorded. Taking a meal back asks for a yes.
- While its label is in use, a meal is judged after every change, by the diner's present marks. For
  each tracked allergen the worse reason counts, from what the label says, the dish as it is now, or
  the products that the label was printed with. A dish that's gone is all unknown. A diner who's
  gone is all blank, and their meals keep the last name that they had, but no phone number. A new
  diner of that name is someone else.
- A meal is to ring if it has a reason that hasn't been accepted. A CHECK goes when its cause does.
  A NO stays until it's accepted, even if its allergen is no longer tracked.
- What's accepted stays accepted for that meal, in any spelling of the allergen's name. Accepting a
  NO covers a later CHECK for that allergen, but accepting a CHECK doesn't cover a later NO.
- A NO that's been rung doesn't hold its meal on the list again. If a new CHECK brings the meal
  back, it's listed with that NO too, and among the NOs, but it goes when the CHECK does.
- The meals to ring are listed NO first, and then newest first, each with all of its reasons,
  accepted or not. Marking one as rung asks for a yes, which accepts the reasons shown.
- A meal to ring can't be taken back, nor its label withdrawn. Both are refused without a question.
- A diner can't be deleted while they have a meal whose label is in use. That's refused after the
  yes.
- A kitchen that was saved before there were diners opens with none.

### Forgetting old meals
- F, in the diners' table, asks for a date, and starts with the one 90 days before today. One that
  isn't written as 2027-03-03, doesn't exist or is after today is refused, and the box stays open.
  Spaces around it are ignored.
- The meals given before that date are forgotten, whether their label is in use or withdrawn and
  whether or not their diner is gone. Only one with a NO that hasn't been rung is kept, until an F
  after it's been rung. One that's to ring only for a CHECK is forgotten, and so leaves the list.
- The question shows the date and how many meals will go. If none would, the box closes and says
  so. Both say how many old meals are kept to ring, if any are, and so does the notice after a yes.
- A forgotten meal is gone from every list and from what's saved, and no longer stops its diner from
  being deleted. Forgetting isn't a step to undo, and nothing is forgotten just because time passes.
