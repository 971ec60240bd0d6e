# banquet

Expands nested banquet recipes into prep sheets and allergen cards. Substitutions reach every level of their dish, and densities are never guessed.

    stet build
    tmp/main example/recipes.txt example/menu.txt

That prints [example/output.txt](example/output.txt): a pull list of ingredients, the prep steps in order, the plating, and a card for each dish. Add `--only sheets` or `--only cards` to print one part, and `--units us` for pounds and cups.

A mistake in the files stops the command with exit code 1, names the file and line, and prints no sheets or cards. It exits with 2 for a wrong option or a file that it can't read, and with 3 if it can't write its output.

## The format

Give it one or more UTF-8 text files. Each has sections of three kinds, in any order.

    ingredient butter
      allergens: milk
      density: 0.91 g/ml
    ingredient olive oil
      allergens: none
    ingredient flour
      allergens: wheat

    recipe roux
      yield: 200 g
      100 g butter
      100 g flour

    # A dish lists what one guest is served.
    dish Gravy, no dairy
      guests: 20
      15 g roux
      replace: butter -> olive oil

| Section | Line | Meaning |
|-|-|-|
| `ingredient` | `allergens: milk, soy` | All of its allergens, or `none`. If the line is missing or blank, or says `unknown`, cards show UNKNOWN. `soy, unknown` shows both. |
| `ingredient`, `recipe` | `density: 0.91 g/ml` | Any weight for any volume, such as `125 g per cup`. Optional. |
| `recipe` | `yield: 2 l` | What one batch makes. Without it, the recipe can only be called for in batches. |
| `recipe`, `dish` | `1 1/2 cups stock` | A number, a unit, and the name of an ingredient or a recipe. |
| `dish` | `guests: 120` | How many are served, from 1 up. |
| `dish` | `replace: butter -> oil` | Uses the same amount of oil wherever this dish, at any level, calls for butter. |
| `dish` | `replace: 100 g butter -> 80 ml oil` | The same, at that rate. |

- **Numbers** are above zero, and look like `2`, `0.5`, `3/4` or `1 1/2`.
- **Units** are `mg g kg oz lb` for weight, `ml cl dl l tsp tbsp cup pt qt gal` and `fl oz` for volume (US sizes, so a cup is 236.6 ml), and `each`, `portion` and `batch`. Every line needs one, as in `3 each egg`.
- **Names** ignore case and extra spaces. One that no file defines gets a warning, and counts as an ingredient with unknown allergens.
- **Comments** are lines that begin with `#`, or follow a `#` that has a space on each side. Indenting is optional.

### Substitutions

Either side can be an ingredient or a recipe, and a dish's substitutions also apply inside its replacements. A recipe that they change gets a step of its own, such as `roux [olive oil for butter]`. Dishes share the steps that come out the same. To serve a dish both ways, write two dishes.

The command stops if a substitution changes nothing in its dish, if a replacement is itself replaced, or if it's made from what it replaces.

### Weight and volume

A density is needed when a line's amount is a weight and the recipe's yield or the substitution's rate is a volume, or the reverse. It has to be the density of the thing that the line calls for. Without one, the command stops:

    banquet: menu.txt:3: "roux" is measured by volume here, but its yield (recipes.txt:29) is by weight, and no density is stated for it

The pull list needs no conversion. It shows an ingredient that's used both ways as `1 kg + 30 ml`, or as one weight if its density is stated.

Amounts are worked out as exact fractions. They're printed to four significant digits, or to the nearest whole number if that's longer.

## What's proved, and what's tested

Proved, for any recipes and menu once they've been read:
- A dish's contents are just what its plate leads to, at any depth, and nothing that it replaces is among them.
- The steps that a dish draws on call for their recipes' items with that dish's substitutions and no other's. Lines that it doesn't replace keep their amounts per batch.
- Each step draws only on earlier steps.
- A card's allergens are exactly those stated for the dish's contents, and its unknowns are exactly the ingredients whose allergens aren't fully stated.
- The function that converts amounts never changes a measure unless it's given a density. That it's given the right item's density is only tested.

Only tested: reading the files, the arithmetic and rounding, substitution rates, scaling to the guests, refusing loops and idle substitutions, the messages, and turning steps and cards into text. The main test cooks from the printed sheets of 1,500 random kitchens, and compares the food and the cards with a plain model's.

Checked at run time: that the ordering of a dish's recipes has each one once, after those that it calls for.
