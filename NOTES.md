# Notes

## Open questions
- **Should a name that no file defines stop the command?** It only gets a warning, and UNKNOWN on the card. So if a sauce says `butter, softened` and the plate says `butter`, replacing butter leaves the sauce's in the dish. And `1 cup and a half milk` is one cup of "and a half milk". Stopping would catch both, but every ingredient would then need a heading.
- **Should allergens come from a fixed list?** They're free text, so `allergens: ask supplier` is printed as an allergen, with no UNKNOWN, and "milk" and "dairy" are two allergens. A list would catch both, but it differs by country.
- **Does a substitution change a recipe's yield or density?** The files can't say, so a sauce made with oil is taken to have the yield and density that were stated for it with butter. So with 50 g of oil for 100 g of butter, a sheet makes 200 g of roux from 150 g of ingredients. A chef who knows better can write a second recipe and substitute that.
- **Should a substitution that changes nothing stop the command?** It does. A chef who replaces "butter" in a dish that uses "unsalted butter" would otherwise believe that the butter is gone.
- **Should substitutions chain?** With `butter -> margarine` and `margarine -> oil` in one dish, the butter could become either, so the command stops and asks for the final one.
- **May a replacement be made from what it replaces?** `butter -> ghee` stops the command if the ghee's recipe calls for butter, since the butter wouldn't be gone.

## Rules that must always hold
1. What I substitute out of a dish is gone from every level of it, however deep.
2. A substitution in one dish never changes another dish, even one that shares its sauce.
3. A card lists every allergen of everything that really goes into the dish, and no others.
4. If an ingredient's allergens aren't known, the card says so. It never passes for allergen-free.
5. Volume never becomes weight, or weight volume, without a density that I stated. The command stops, and names the ingredient and the line.
6. The sheets make exactly enough for my guests. Only what's printed is rounded, and never to nothing.
7. Everything is made before the step that needs it.

## Other rules
- Only recipes that the menu uses are checked for loops, yields and densities. A line that can't be read stops the command wherever it is.
- The command stops at the first mistake. `--only cards` stops for the same mistakes as a full run.
- A name or a field can't be defined twice, even in different files. A dish may share its name with a recipe.
- A recipe or a dish with nothing in it is refused, and so are files with no dish.
- A recipe can't state allergens. They always come from its ingredients.
- Allergens are compared as names are. `n/a`, `tbd`, `tbc` and an entry that's only punctuation, such as `?` or `-`, mean `unknown`.
- Pieces and portions never convert to each other, or to weight or volume. Counts aren't rounded up, so a sheet may ask for 7.5 eggs.
- When a line calls for batches of a recipe that's replaced, the replacement matches the original's yield, and not its number of batches.
- Units can also be spelled out, as in `grams` or `tablespoons`, and can touch their number, as in `100g`.
- A name can begin with a size after a count, as in `2 each 8 oz steak`. After a weight or a volume that's refused as a second amount, even if the name is defined, so write `5 lb steak 8 oz`.
- A line with a control character other than a tab is refused.
