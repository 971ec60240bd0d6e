# Notes

## Rules that must always hold
1. What I substitute out of a dish is gone from every level of it, however deep. So what's on hand, which is the recipe as it's written, never serves a version that a substitution changes.
2. A substitution in one dish never changes another dish, even one that shares its sauce. Dishes share a step whenever it comes out the same, and never otherwise.
3. A card lists every allergen that I state for anything that really goes into the dish, whole, and no others.
4. If an ingredient's allergens aren't known, the card says so. It never passes for allergen-free.
5. Volume never becomes weight, or weight volume, without a density that I stated. The command stops, and names the ingredient and the line.
6. Nothing runs short, and the sheets never count on more than I have on hand. Nothing extra is made or pulled unless my minimums, multiples or packs force it, and whatever is extra is shown as left over. Otherwise only what's printed is rounded, and never to nothing.
7. Everything is made before the step that needs it.
8. When I get sheets for a dish that has a substitution, everything in that dish is something that my files define. No other dish is refused for an undefined name.

## Other rules

### Mistakes
- The command stops at the first mistake, whatever `--only` says. Mistakes in how the files are written come first, and then each dish's in turn, beginning with an undefined name.
- A rate whose left side is also a defined name is a mistake in how the files are written. It comes before all the other mistakes of its dish, even those on earlier lines.
- Only recipes that the menu uses are checked for loops, yields and densities. A line that can't be read stops the command wherever it is, and so does one with a control character other than a tab.
- An undefined replacement is refused at its `replace:` line. A warning gives a name's first mention in the files, which may be another line than the refusal's.
- The message for a pack that can't be compared gives the line of the first such use.

### Sections and names
- A name or a field can't be defined twice, even in different files. A dish may share its name with a recipe, and a `dish` heading doesn't define a name.
- A recipe or a dish with nothing in it is refused, and so are files with no dish.
- A name can begin with a size only after a count, as in `2 each 8 oz steak`. After a weight or a volume the size is refused as a second amount, even if the name is defined, so write `5 lb steak 8 oz`.
- A comment's digits can be in any script. `# 1 2` and `# 1.5` aren't only digits, so they stay comments.

### Allergens
- A recipe can't state allergens. They always come from its ingredients.
- Allergens are compared as names are, so "milk" and "dairy" are two allergens.
- Only `(` and `)` are brackets in an `allergens:` line, and they can nest. A `)` that closes nothing is just a character. A gap in brackets, as in `nuts ()` or `nuts (almond, )`, shows UNKNOWN.

### Amounts
- Units can be spelled out, as in `grams` or `tablespoons`, and can touch their number, as in `100g`.
- Pieces and portions never convert to each other, or to weight or volume. A line's count isn't rounded up, so a step may ask for 7.5 eggs.
- When a line calls for batches of a recipe that's replaced, the replacement matches the original's yield, and not its number of batches.
- A spare percentage can be any number that a line can have, as in `2 1/2%`, and can be over 100. A space may come before its sign.
- A pack can be in any unit, even portions or batches, so long as each use of its ingredient can be compared with it.
- Guests and spare plates are printed with commas, and packs and batches without.
