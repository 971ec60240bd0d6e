# banquet

`banquet` is a command for a chef who cooks for many guests. You give it your recipes and a menu with guest counts, as text files. It prints what to pull from stores, what to make and in what order, how to plate each dish, and an allergen card for each dish.

Recipes can call for other recipes. A substitution, such as oil for butter, reaches every level of its own dish and leaves the other dishes alone. If an ingredient's allergens aren't known, the card says so, and the command stops rather than guess a density.

Those rules and the arithmetic are proved for every menu, from the point where its files have been read. Most of the reading, and most of the printing, is only tested. [The full lists](#whats-proved-and-whats-tested) are below.

## An example

The file [example/gravy.txt](example/gravy.txt) has three ingredients, a recipe and a dish:

    ingredient butter
      allergens: milk
    ingredient olive oil
      allergens: none
    ingredient flour
      allergens: wheat

    recipe roux
      yield: 200 g
      100 g butter
      100 g flour

    # A dish lists what one guest is served.
    dish Gravy, no dairy
      guests: 20
      15 g roux
      replace: butter -> olive oil

From the top of this project, build the program and give it that file:

    stet build
    tmp/main example/gravy.txt

It prints this:

    PULL LIST
    =========

      150 g  flour
      150 g  olive oil

    PREP, IN ORDER
    ==============

    Step 1: roux [olive oil for butter]
      For: Gravy, no dairy
      Make: 300 g (1.5 batches)
        150 g  olive oil (in place of butter)
        150 g  flour

    PLATING
    =======

    Gravy, no dairy: 20 guests
      per guest  in all
           15 g   300 g  roux [olive oil for butter], from step 1

    ALLERGEN CARDS
    ==============

    Gravy, no dairy
      Allergens:
        wheat  in flour
      Ingredients: flour, olive oil

Twenty guests need 300 g of roux, which is one and a half batches. The oil has taken the place of the butter inside the roux, so the card shows no milk.

For a larger menu, whose dishes share their sauces, run `tmp/main example/recipes.txt example/menu.txt`. That prints [example/output.txt](example/output.txt).

## Running it

Name one or more files, in any order. Add `--only sheets` or `--only cards` to print just that part, and `--units us` to get pounds and cups.

A mistake in the files stops the command with exit code 1. It names the file and the line, and prints no sheets or cards. The command exits with 2 for a wrong option or a file that it can't read, and with 3 if it can't write its output.

## The format

The files are UTF-8 text, and have sections of three kinds, in any order. A section begins with a heading, which is `ingredient`, `recipe` or `dish` and then a name. These lines can go below it:

| Section | Line | Meaning |
|-|-|-|
| `ingredient` | `allergens: milk, soy` | This lists all of its allergens, or says `none`. See [Allergens](#allergens). |
| `ingredient` | `pack: 25 kg` | It's pulled in whole packs of this size. |
| `ingredient`, `recipe` | `density: 0.91 g/ml` | This can be any weight for any volume, such as `125 g per cup`. |
| `recipe` | `yield: 2 l` | One batch makes this much. Without a yield, the recipe can only be called for in batches. |
| `recipe` | `minimum: 2 l` | A step that makes any makes at least this much. |
| `recipe` | `multiple: 1 batch` | A step makes a whole number of these. |
| `recipe` | `on hand: 3 l` | This much is already made, and it's used first. |
| `recipe`, `dish` | `1 1/2 cups stock` | This much of an ingredient or a recipe goes into one batch, or onto one guest's plate. |
| `dish` | `guests: 120` | This many guests are served, from 1 up. |
| `dish` | `spare: 4` or `spare: 2.5%` | These plates are made besides the guests'. |
| `dish` | `replace: butter -> oil` | The dish gets the same amount of oil wherever it calls for butter, at any level. |
| `dish` | `replace: 100 g butter -> 80 ml oil` | The butter is replaced in the same way, but at this rate. |

A recipe or a dish needs at least one thing that goes into it, and a dish needs `guests:`. Every other line is optional.

- **Numbers** are above zero, and look like `2`, `0.5`, `3/4` or `1 1/2`.
- **Units** are `mg g kg oz lb` for weight, `ml cl dl l tsp tbsp cup pt qt gal` and `fl oz` for volume (US sizes, so a cup is 236.6 ml), and `each`, `portion` and `batch`. Every line needs one, as in `3 each egg`. A line has one amount, so `1 lb 8 oz butter` and `1 cup + 2 tbsp flour` are refused. Write `24 oz butter`.
- **Names** ignore case, extra spaces and invisible characters. One that no file defines gets a warning, and counts as an ingredient with unknown allergens. If it goes into a dish that has a substitution, the command stops.
- **Comments** are lines that begin with `#`, or follow a `#` that has a space on each side. A heading, a line with an amount and a name, or a `replace:` line is refused if its comment is nothing but digits, as in `1 g mix # 2`. Write `mix #2`, which is a name. The rule has a limit: every other comment stays one, so `butter # 1 stick` is `butter`, and `mix # 2a` is `mix`.
- **Indenting** is optional, but a heading is refused if it's indented further than the heading above it in the same file. Each tab or space, of any kind, counts as one. That catches a note such as `Recipe note: toast first` among indented lines. The rule has a limit: a note that begins with `ingredient`, `recipe` or `dish`, and isn't indented further, is still read as a heading and takes the lines below it. So begin every note with `#`.

### Allergens

Cards show UNKNOWN for an ingredient if its `allergens:` line is missing or blank, or if an entry is `unknown`, `n/a`, `tbd`, `tbc` or only punctuation, such as `?` or `-`. `soy, unknown` shows both.

A comma inside round brackets doesn't split, so `gluten (wheat, barley, rye)` is one allergen, and is printed whole. If something listed in the brackets would count as unknown by itself, as in `nuts (almond, tbd)`, the card shows UNKNOWN as well. A line with a `(` that's never closed is refused.

Allergens are free text, so any other words are printed as an allergen. `allergens: ask supplier` puts "ask supplier" on the card, with no UNKNOWN.

The list has a limit: a comment ends an `allergens:` line as it does any other, with no warning. So `allergens: red # 40, milk` states only `red`, and the milk isn't on the card. Write `red #40, milk`.

### Substitutions

Either side can be an ingredient or a recipe, and a dish's substitutions also apply inside its replacements. A recipe that they change gets a step of its own, such as `roux [olive oil for butter]`. To serve a dish both ways, write two dishes.

**Dishes share a step when it comes out the same:** line for line and at every level, it has the same things, in place of the same things, in exactly equal amounts. Amounts are compared through the yield and the stated density of what goes in, so `90 g oil` is `100 ml oil` at `0.9 g/ml`. With no density, a weight and a volume stay two steps, and nothing is refused. A shared step's lines are measured as the first dish on its `For:` line has them, and the pull list goes by those lines.

A recipe keeps its stated yield and density after a substitution. If they'd be different, write a second recipe and substitute that.

The command stops if a substitution changes nothing in its dish, if a replacement is itself replaced, or if it's made from what it replaces.

**To replace a name that begins with a size,** put a count before it:

    replace: 1 each 8 oz steak -> 1 each 6 oz tofu

`replace: 8 oz steak -> 6 oz tofu` reads as a rate from `steak` to `tofu`. So a line with a rate is refused if its whole left side is also an ingredient or a recipe that any file defines. To give that rate for plain steak, write the amount another way, as in `1/2 lb steak`.

That check has a limit: only a rate's left side is checked against the defined names. So `replace: 100 g beef -> 6 oz tofu` means plain tofu, even if `6 oz tofu` is defined.

**If a dish has a `replace:` line, everything that goes into it needs an `ingredient` or `recipe` heading** in some file. That's at every level and after its substitutions, so it includes each replacement and what goes into it. A heading with nothing under it is enough. A name that's itself replaced needs none, and nor does one that's only in a replaced recipe. Otherwise the warnings list every undefined name in the menu, and the command stops, whatever `--only` says:

    banquet: recipes.txt:9: "butter, softened" isn't defined, and it goes into "Pie, no dairy", which has a substitution. Correct the name, or give it an ingredient or recipe heading

The rule has a limit. Two names that both have headings are two things, so replacing `butter` leaves a defined `unsalted butter` in the dish.

### Spare plates, minimums, multiples and packs

Each of these lines can be given once in its section. None of them changes a card.

**`spare:`** is a whole number from 1 up, or a percentage of the dish's guests, which is rounded up to a whole plate. Spare plates are made just as the guests' are, with the dish's substitutions. The plating heading reads `Lunch: 143 guests + 8 spare`, and "in all" covers them.

**`minimum:` and `multiple:`** are each one amount, in batches or in any unit that a line could call for the recipe in. A step makes the smallest amount that covers all that's drawn from it and isn't on hand, reaches the minimum, and is a whole number of multiples. That goes by exact amounts, not printed ones. A need of 1 l, with a minimum of 5 l and a multiple of 2 l, makes 6 l:

    Make: 6 l (1.5 batches)
    Left over: 5 l

- Dishes that share a step are added together first. Each substituted version of a recipe is raised by itself, and a replacement goes by its own minimum and multiple.
- The step's lines are scaled to what it makes, and the earlier steps and the pull list cover those larger amounts.
- What's left over is in the yield's measure, or in batches if there's no yield. Plates never grow to use it up.

**`pack:`** changes only the pull list, which shows the fewest whole packs that cover all the ingredient's uses across the menu, as one amount in the pack's measure:

    60 each  egg (2 packs, 19 each left over)
       2 kg  flour (1 pack)

A minimum or a multiple is compared with its recipe's yield, and a pack with each use of its ingredient. Between weight and volume, that takes the density of that same recipe or ingredient. If they can't be compared, the command stops at that line, whatever `--only` says, and even if the need is far above the minimum. Only what ends up in some dish, after substitutions, is checked.

    banquet: recipes.txt:3: "salt" is packed by weight here, but its use (menu.txt:4) is by volume, and no density is stated for it

### What's on hand

**`on hand:`** says how much of a recipe is already made. It's one amount, written as a minimum is, and can be given once in a recipe. It has to be above zero, so with none on hand, leave the line out. It's taken off what the menu needs of that recipe, and the step makes only the rest:

    Step 1: stock
      For: Soup; Roast
      Use on hand: 3 l
      Make: 5 l (1.25 batches)

- `Use on hand:` is the amount that's used, in the yield's measure, or in batches if there's no yield. It's rounded as every printed amount is, and is left out if none is used.
- The minimum and the multiple apply to the rest. `Left over:` counts only what's newly made and not drawn.
- The step's lines, the earlier steps and the pull list cover only what's made. An empty pull list is left out.
- A step with nothing to make says `Make: nothing` and lists no lines, whatever its minimum. So does an earlier step that nothing draws on any more. Steps keep their numbers and their `For:` lines, and the plating and the cards don't change.

**What's on hand is taken to be the recipe as it's written.** So it's never used for a version that a substitution changes, at any level: roux on hand has butter in it, and `roux [oil for butter]` is made in full. A dish with a substitution still uses what's on hand of the recipes that it leaves unchanged, and a replacement goes by its own `on hand:`.

The amount is compared with the recipe's yield as a minimum is. If it can't be, the command stops at that line, even if only a substituted version is on the menu. Other mistakes still stop the command in a step that makes nothing.

### Weight and volume

A density is needed when a line's amount is a weight and the recipe's yield or the substitution's rate is a volume, or the reverse. It has to be the density of the thing that's measured: the recipe that has the yield, or what the substitution takes out. Without one, the command stops:

    banquet: menu.txt:3: "roux" is measured by volume here, but its yield (recipes.txt:29) is by weight, and no density is stated for it

Without a pack, the pull list needs no conversion. It shows an ingredient that's used both ways as `1 kg + 30 ml`, or as one weight if its density is stated.

Amounts are worked out as exact fractions. They're printed to four significant digits, or to the nearest whole number if that's longer.

## What's proved, and what's tested

### Proved

These hold for any recipes and menu, on any run that doesn't crash. They begin once the files have been read, and they're about the exact amounts, before rounding. Reading the files and printing the results are [only tested](#only-tested), except where this list says otherwise.

- **Substitutions.** A dish has in it just what its lines call for, at every level, and nothing that it replaces. Its steps use its own substitutions, and no other dish's.
- **Undefined names.** No sheets or cards are made if a dish with a substitution has an undefined name in it, at any level. A dish with no substitution is never refused for one.
- **Cards.** A card lists exactly the ingredients that the dish's plate and steps call for, counting the steps that make nothing. It has a row for each allergen that's stated for them, and no other. An UNKNOWN row names just those whose allergens aren't fully stated. It says "none" only if it has no such rows.
- **Allergen lines.** A list of allergens has one entry more than it has commas outside brackets, and each is either listed or counted as unknown. A list with a `(` that's never closed isn't accepted. Only `none` makes an ingredient free of allergens.
- **Densities.** Volume becomes weight, or weight volume, only by the stated density of the thing that's measured. If a line, a minimum, a multiple, an amount on hand or a pack needs a density that's missing, no sheets or cards are made. That refusal gives the line and the name, and so does one for a yield that's missing or in another measure.
- **Amounts.** The arithmetic is exact. Each line has its written amount, or what its substitution makes of that. A dish's plates are its guests and its spare ones, with a percentage rounded up.
- **Shared steps.** Dishes share a step only if each of its lines is exactly what each of them calls for, by the yield and density of what goes in. The step is measured as the first of those dishes has it.
- **What's on hand.** A step uses what's on hand first, and never more than there is or than it needs. A dish never uses what's on hand of a recipe if it replaces anything in that recipe, at any level.
- **What's made.** If nothing more is needed, a step makes nothing. Otherwise it makes the least that covers the rest of the need, reaches its minimum and is a whole number of its multiples. What's left over is exactly what it makes and nothing uses.
- **The pull list.** An ingredient's total is exactly what the plates and the steps use for what they make. A volume is added to a weight only if the ingredient has a density and is also used by weight. Its packs are the fewest that cover all its uses, and the rest is left over.
- **Order.** Each step draws only on earlier steps. A dish has a step for each recipe in it, and no other. A step's `For:` line names just the dishes that have that step, even if what's on hand means that they take nothing from it.
- **Rounding.** A number's rounded digits are within 0.05% of it, up or down, so it's never rounded to nothing.
- **Refusals.** A menu is refused only for an amount that would take a guess, a substitution that changes nothing, an undefined name in a dish with a substitution, or a loop.

### Checked at run time

The proofs rely on these. They're checked on every run, and the command crashes if one is false:
- When a dish's recipes are put in order, none is lost, added or repeated, and each comes after those that it calls for.
- What's on hand of a recipe is never counted for two steps.
- An ingredient that has a pack and is on the pull list has a count of packs.
- A fraction is only reduced by a number that divides both its parts.

### Only tested

These have no proof, and rest on the tests below.

- **Reading the files** is only tested. That includes the numbers, the units and their sizes, which spellings are the same name, which names have headings, and the refusals for an indented heading, a comment of digits and a rate that's also a name. It also includes the words of each entry of an `allergens:` line, finding what's listed in its brackets, telling punctuation from an allergen, and taking a missing line as unknown.
- **Finding the steps to share** is only tested, so it isn't proved that two steps that come out the same are always made as one.
- **Printing** is only tested. That includes turning the amounts into the rows, notes and `Use on hand:`, `Make:` and `Left over:` lines of the sheets, and choosing each number's unit and decimal point. It also includes numbering the steps, marking what's substituted, lining up the tables, putting the chapters together, `--units` and `--only`.
- **Reporting mistakes** is only tested. That includes finding loops, the warnings, the wording of messages and the exit codes. For an undefined name, it also includes which dish, name and line the message gives.

### What the tests check

The tests make thousands of random kitchens, read the printed sheets back, and compare them with a slow, plain model that shares no code with the program. The kitchens use every kind of line and every unit, and the sheets are printed in both systems of units. The tests check these things:

- Cooking from the sheets gives each dish the right food. The pull list, the plating and every word of the cards agree with the model.
- Dishes share a step just when it comes out the same, even if their substitutions are written in different measures.
- Each step meets its minimum and its multiple, with no more left over than they force, and the pull list covers the plates and the leftovers.
- What's on hand is used first, within its amount, and never for a substituted version. It doesn't change which steps there are, the plating or the cards.
- The program refuses the same kitchens as the model. A refusal for a missing density or an undefined name gives a line and a name that are really at fault.

Other tests check that each kind of line is read correctly or refused, and that the command gives the exact output, message and exit code for worked examples, including those in example/. Two scripts run the built program, one of them on files far larger than any kitchen's.

## Finding your way in the code

To run the proofs and then the tests, use these commands:

    stet prove --thorough
    stet test --thorough --scripts

A run passes through the files in src/ in this order:

1. outline.stet splits each file into sections. It reads lines by syntax.stet, amounts by amount_syntax.stet and lists of allergens by allergen_syntax.stet.
2. reader.stet gathers the sections into a `Book`, which is defined in book.stet.
3. expansion.stet finds what goes into each dish, at every level and with its substitutions.
4. schedule.stet decides the steps and the plates. For that, measuring.stet turns lines into batches and packs, step.stet puts a step together, and sharing.stet finds the steps that dishes share.
5. totals.stet works out how much each step makes, and the pull list.
6. sheets.stet and card.stet lay out the text, and report.stet puts it together.

A `spec fn` says what a claim means, and it stays apart from the code that it checks even where the two look alike. Those about the schedule are in src/specs/, and theorems.stet draws three rules from its claims. The lemmas are in src/proofs/.

A module's tests are beside it, and the tests of the whole command are in src/command/, with a file for each subject. The model is in model.tests, and report.tests compares the sheets with it. [NOTES.md](NOTES.md) has the rules that must always hold, and the finer rules that this page leaves out.
