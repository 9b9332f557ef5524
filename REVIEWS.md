# Reviews
Bugs 1, 2 and 4 below have since been fixed, as have the gaps about a product that has left a recipe
and an empty stand-in for the folder.

## 2027-01-09, at f53a551
I read the code and ran the built program in a terminal, at 80 by 24 and 40 by 12. I tried odd names,
pastes and dates, a kitchen that was cut short, linked, nested, moved or replaced, two copies at
once, a hang-up, and putting backups back. In 80 runs of 1,200 random keys, clicks and resizes,
nothing panicked and every kitchen opened again. With 29,000 meals a change takes about 0.1 s, and
with 145,000 about 0.5 s. I saw no wrong mark, verdict or label standing.

### Bugs, worst first
Each starts from a new sample kitchen.

**1. If the folder is away for one save, saving doesn't resume when it's back.**
- Input: open the kitchen in `k`, and run `mv k k.away`, standing in for a drive that drops out. Mark
  Carrots as containing Milk, and the banner rightly says NOT SAVED. Run `mv k.away k`, and wait.
- Right: the next retry saves and the banner goes. NOTES.md says that a failed save is tried every
  two seconds, and is only held back if something else changed kitchen.json. Nothing did: it has
  the same bytes, inode and time.
- Seen: the banner turns into "something else has changed kitchen.json", and stays. `q` prints the
  records and exits with 1. On reopening, the mark is gone, and Lentil soup is free of Milk again.
  The cook is warned, but with a false reason, and can only save by moving their own good file away.

**2. At 40 by 12, a suggestion leaves out new warnings.**
- Input: on Sugar, press `v` and `a`, and enter the new product "Donated sweetener". Type `cmcmcm`,
  which leaves eight allergens blank. Press Esc and `s`.
- Right: the suggestion shows "NEW unknown: Milk, Molluscs, Mustard, Peanuts, Sesame, Soya,
  Sulphites, Tree nuts", or can be scrolled to it. SPEC.md says that it displays every new
  uncertainty, and NOTES.md that hints for keys give way to warnings at this size.
- Seen: it ends after "NEW may contain: Crustaceans, Fish, Lupin", with no ellipsis, above two lines
  of hints. There's a scroll bar, but Down, PgDn and End move nothing. The question after Enter does
  have the unknowns, so the swap can't be made without opening a box that lists them.
- The list of labels is cut in the same way. Rename Carrots to "Tinned carrots", and label 2's reason
  is "Now has: Tinned carrots; No". For a label that's just out of date, no question shows the rest.

**3. Two brands look the same in the box where the cook has to choose between them.**
- Input: at 80 by 24, add the products "Vegetable stock cubes, reduced salt, 12 pack (Hillside)" and
  "Vegetable stock cubes, reduced salt, 12 pack (Riverside)", and mark only the second as containing
  Celery. In Stewed apples, press `a` and type "veg".
- Right: the two choices can be told apart, as they can in the pantry. The owner reported this fault
  for the table (6537c37), and README.md only warns of names that differ in the middle.
- Seen: both read "Vegetable stock cubes, reduced salt, 12 pack…", whichever is selected. The cook
  only learns which it was once it's in the recipe. Approving a substitute and Find are the same.

### Gaps, for the owner to decide
I saw each of these. They follow the rules as written, but could hurt someone.
- **A NO that came from a slip silences a real one.** Give label 2 to Diner A, mark Carrots as may
  contain Milk by mistake, and undo. The only way to clear that NO is to mark it as rung. If Carrots
  then turn out to contain Milk, label 2 is UNSAFE but there's nobody to ring.
- **An accepted CHECK covers worse news for a diner who's blank.** Give label 2 to Diner C, accepting
  Gluten, which the soup may contain. Mark Carrots as containing Gluten. There's nobody to ring.
- **F forgets a meal that's to ring for a CHECK, and doesn't say so.** With a meal of label 2 from
  yesterday, start a new delivery of Carrots, and forget the meals before today. The question is just
  "Forget 1 meal…?", and "1 to ring" goes. This is an open question in NOTES.md.
- **A label's file is never compared with its record.** One that's cut short before its CONTAINS line
  stays, with no warning. Backups can do it too. Print label 3 for Fish pie, put an older
  kitchen.json back, and move 3.txt away as the refusal says. Mark Plain flour as free of Lupin, print
  label 3 again, and put the newer kitchen.json back. Label 3 is then "current" and shown as may
  contain Lupin, while labels/3.txt, which goes to the printer, says that it's free of Lupin.

## 2027-01-09, at dd96ed1
I looked where the review above didn't, again with the built program in a terminal. I tried other
terminals' keys, the mouse, going back to a trace or to suggestions, the boxes and the NOT SAVED
banner at 40 by 12, time zones and a real midnight, a linked labels/, and a kill in the middle of a
save before forgetting. With 29,000 meals that all have accepted CHECKs, a change takes under 0.2 s,
or about 0.4 s with 30 allergens. The code hasn't changed, so the findings above still stand.

### Bugs, worst first
Each starts from a new sample kitchen.

**4. The keys that move by a word change allergen records, and can turn a blank into "free".**
- Input: find Stock cubes, move right to Mustard, which is blank, and press `r`. In the box, press
  Alt-F to move forward a word. That's the bytes `\x1bf`, which a Mac's Terminal usually sends for
  Option-Right too.
- Right: the text cursor moves, or nothing happens. The cook was editing a name and marked nothing,
  so Mustard stays unknown (rules 1 and 2). Neither the help nor README.md gives Alt a meaning.
- Seen: the box closes, and "Stock cubes is free of Mustard" is recorded with no question. That
  notice goes at the next key. Lentil soup is now free of Mustard, and has gone from CHECK to OK for
  Diner B, who avoids it.
- It needs no box. On the Pantry tab, Alt-F marks the cell as free and moves right, so it looks like
  an arrow key. After a restart, the soup's next label still has Mustard under "Free of".
- Alt-D, which deletes a word, breaks rule 6. On Fish pie's page, select Haddock, press `a`, type
  "Chedar" and press Alt-D. Haddock is taken out, and Fish pie is free of Fish and Crustaceans.
- Alt-B (Option-Left) in Diner A's phone box, with Milk selected, erases "avoids Milk".

**5. Going back to a trace or to suggestions can leave the cursor on another food.**
- Input: trace Milk in Fish pie, select Whole milk and press Enter. Find Roux, take Butter out, and
  press Esc twice to return to the trace. Press Enter.
- Right: it opens Whole milk, which is still listed. NOTES.md says that the cursor stays on its food
  when a change reorders the rows, "also on the pages that Esc goes back to".
- Seen: it opens Butter, with Milk selected, ready for a mark that was meant for Whole milk.
- Likewise, press `s` on Whole milk and select Oat drink. Find Oat drink, fill in its blank for Tree
  nuts with `f`, and press Esc. Enter now offers to swap in Soya drink, though the question names it.

**6. At 40 by 12, the NOT SAVED banner can leave the table with no rows.**
- Input: open a kitchen by a path of about 60 characters, as on a removable drive, and move its
  folder away. From the menu, find Carrots and press `c`, and then `f`.
- Right: Carrots' row stays on the screen. NOTES.md says that at this size the hints for keys give
  way to the table.
- Seen: the banner takes four lines. The table is just its heading, while a line of hints stays, and
  `f` marks a cell that isn't drawn. Only the lines below the table say what was marked.

### Gaps, for the owner to decide
I saw each of these. They follow the rules as written, but could hurt someone.
- **Once a product has left a recipe, bad news about it reaches none of the meals that had it.** Give
  label 2 to Diner A, take Carrots out of Lentil soup, and then mark Carrots as containing Milk, as
  after a recall. Label 2 still lists Carrots and says that it's free of Milk, but it's only "out of
  date", and there's nobody to ring. With ingredients changing weekly, this could be common.
- **One `w` stops the watch on meals that went out today.** Give label 2 to Diner A, and withdraw it.
  Nothing asks, or mentions the meal. If Carrots then contain Milk, there's nobody to ring.
- **A save into an empty stand-in for the folder counts as saved.** Run `mv k k.away; mkdir k`, as
  when a drive drops out and leaves its mount point. Mark Carrots as containing Milk, put the real
  folder back in its place, and quit. There's no banner and the exit code is 0, but on reopening,
  Lentil soup is free of Milk. This matters to the fix for bug 1.
- **A doubled `n` at a question wipes a product's row.** On Butter's Milk, press `f`, and answer `n`
  twice. The second is a new delivery, so all 14 marks go. A notice says so, and undo restores them.
- **An added allergen's heading can mislead.** Peas is "Pes", while "Pea" is Peanuts. E102 and E104
  are "E10" and "E14", and 小麦 and 小豆 are both "小…". Only the selected column is named in full.
