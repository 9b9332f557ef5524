# Notes

## Open questions
- **Which allergens?** The spec names none. A new kitchen starts with the 14 that the UK and the EU
  require, which cover the nine of the US, and the cook can change the list.
- **Does an unknown matter once a dish is known to contain the allergen?** The dish shows
  "contains", which no blank could change, and its trace still lists the blanks. "May contain"
  doesn't settle the matter, so there the dish shows both.
- **Who approves a substitute?** Whoever is at the keyboard. There are no accounts.
- **Does "printed" need a printer?** Printing records what the label says and writes it to a text
  file. The program can't tell whether that reached paper, so it assumes that it did.

## Rules that must always hold
1. A dish is shown as free of an allergen only when every ingredient at every depth is recorded as
   free of it.
2. A blank always means unknown, and that stays visible on the menu and on the label.
3. Every mark on a dish can be traced to all of the ingredients that cause it.
4. A suggested substitute is approved, is in the pantry, and displays every new allergen or
   uncertainty that it would introduce.
5. A printed label that no longer matches its dish is listed as out of date until I withdraw it.
6. An ingredient never drops out of a recipe unless I take it out of that recipe.
7. What I record is saved, or I'm told that it isn't. No label is printed without being recorded.
