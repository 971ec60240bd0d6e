# Reviews

## 2027-01-06, at 8934ffe

### Bug: two dishes don't share a sauce that comes out the same, so its minimum is made twice

    ingredient bones
    ingredient leek
    recipe stock
      yield: 4 l
      2 kg bones
    recipe veg stock
      yield: 4 l
      1 kg leek
    recipe sauce
      yield: 1 l
      minimum: 5 l
      2 l stock
    dish A
      guests: 10
      100 ml sauce
      replace: stock -> veg stock
    dish B
      guests: 10
      100 ml sauce
      replace: 1 batch stock -> 1 batch veg stock

**The right answer** is one step of sauce, `For: A; B`, that makes 5 l with 3 l left over, from 10 l of veg stock and 2.5 kg of leek. Both stocks yield 4 l, so in both dishes a liter of sauce takes exactly 2 l of veg stock. README.md says "Dishes share the steps that come out the same", and that they're added together before the minimum applies. Rule 6 in NOTES.md rules out extra that no minimum forces. The program gives this answer if B says `replace: 4 l stock -> 4 l veg stock`.

**The program** exits with 0 and no warning, and prints two steps called `sauce [veg stock for stock]`. Each makes 5 l with 4 l left over, one from `10 l` of veg stock and the other from `2.5 batches`, which is 10 l. It makes 20 l of veg stock and pulls 5 kg of leek, twice what's needed. Nothing runs short, and no allergen is involved.

### For the owner to decide

I tried each of these. They follow README.md or NOTES.md, but could hurt a user. The worst are first.

1. **Should a dish be flagged if it keeps an allergen of what it replaces?** With headings for both `butter` and `unsalted butter`, "Pie, no dairy" with `replace: butter -> oil` keeps the unsalted butter, with no warning. Its card does show milk.
2. **Should more ways of saying "I don't know" show as UNKNOWN?** `allergens: not known`, `unknown.`, `unknown (ask)`, `n.a.` and `milk; unknown` are each printed as one allergen, as in `not known  in x`. The card doesn't say "none", but someone who looks only for UNKNOWN will miss them.
3. **How should `replace:` read a name that begins with a size?** `1 each 8 oz steak` is allowed, but `replace: 8 oz steak -> 6 oz tofu` is read as a rate from `steak` to `tofu`. That's refused, unless the dish also has plain `steak` and `tofu` is defined. Then the plain steak is replaced, and the 8 oz steak stays on the plate and the card, with no warning. `replace: 1 each 8 oz steak -> 1 each 6 oz tofu` works, but README.md doesn't say so.
4. **Should a recipe keep its yield and density after a substitution?** Roux that yields 200 g from 100 g each of butter and flour, with `replace: 100 g butter -> 50 g oil`, says `Make: 200 g` from 150 g of ingredients. The cook runs short, with no warning.
5. **Should amounts that can't be measured be refused?** `2 each egg` with `replace: egg -> oil` pulls `20 each  oil` for ten guests, and `1 batch butter` pulls `10 batches  butter`, with no warning.
6. **Is what's on hand only for the recipe as it's written?** This is the open question in NOTES.md. With 1 kg of roux on hand, 200 g of `roux [oil for butter]` is made in full. That's the safe choice, and I'd keep it.
7. **Should `Use on hand:` be rounded down?** All of 1 l reads `1.057 qt`, which is 0.3 ml more than there is.
8. **Should these two be accepted?** `on hand: 0 l` is refused with "what's on hand is one amount", which doesn't say that zero is the trouble. A name with a pasted left-to-right mark (U+200E) is refused for "a control character", though README.md says that names ignore invisible characters. Both messages give the line.

### What else I tried, and found no bug in

- 8,000 random kitchens, against a model in exact fractions that I wrote for this review. They mixed substitutions, rates, densities, spare plates, minimums, multiples, packs and amounts on hand, in both systems of units. It agreed on which 3,831 to refuse, and on the pull list, the steps' amounts and the cards of the rest. The model also tells steps apart by their lines' measures, so it doesn't show the bug above.
- About 150 odd lines: numbers, two amounts, comments, allergens, densities, guests, spare plates, and names that differ in case, accents or invisible characters.
- The same file twice, files in another order, CRLF, a link, a pipe, a folder, a full disk, and the program's own output as its input.
- The example's files, cut short at every byte. None crashed. A cut that leaves a valid file can't be noticed, so a menu that ends just before a `replace:` line keeps the butter, and the card shows milk.
- Large inputs. 3,000 recipes in 12 levels with 500 dishes took 3 s. A dish of 100,000 lines, one of 5,000 substitutions and a loop of 50,000 recipes each took under a second.

## 2027-01-06, a second review, at b2e7c33

The code hasn't changed since the review above, so its bug and its questions still stand.

### Bug: a note that begins with "Recipe" drops the lines below it, and the card says "none"

    ingredient chicken
      allergens: none
    ingredient peanuts
      allergens: peanut
    recipe satay
      yield: 1 kg
      900 g chicken
      Recipe note: toast first
      100 g peanuts
    dish Satay
      guests: 10
      100 g satay

**The right answer** is to stop at line 8, as it does for `Topping:` or `Continues on next page` there, or at least to warn. README.md says that a mistake in the files stops the command, and SPEC.md that a card must reflect what actually goes into the dish.

**The program** exits with 0 and no warning. The peanuts aren't on the pull list, the step makes 1 kg from 900 g of chicken, and the card reads:

    Satay
      Allergens: none
      Ingredients: chicken

`Recipe continues on next page`, `RECIPE (continued)` and `Recipe for the topping:` do the same, and so does `Recipe is in the binder` among a dish's lines. It takes a note without its `#`, and the format does allow each of these as the heading of a recipe that nothing uses. I count it because a slip that's otherwise caught makes a dish with peanuts pass for allergen-free.

### Another case of the first review's bug

It doesn't take batches. With oil at `0.9 g/ml`, one dish's `replace: 100 g butter -> 90 g oil` and another's `replace: 100 g butter -> 100 ml oil` give the same roux. Each needs 100 g, and the roux has `minimum: 1 kg`. The right answer is one step of 1 kg, and the program makes two. README.md names only the case with batches.

### For the owner to decide

I tried each of these. The worst are first.

1. **Should `# 2` at the end of a name be a comment?** If only `ingredient mix # 1` is defined, with `allergens: none`, a dish of `1 g mix # 2` gets a card that says "none", with no warning. Both are read as `mix`. Written `#1` and `#2`, there's a warning, and the card says UNKNOWN.
2. **Should a recipe that's indented inside a dish be refused?** The dish's lines after it go to the recipe, even if they're indented as the dish's are. Ten guests with `30 g peanuts` each got 3 g in all, in the marinade, with no warning.
3. **Should a comma inside brackets split allergens?** Labels often say `gluten (wheat, barley, rye)`. The card gets the rows `barley`, `gluten (wheat` and `rye)`. Nothing is lost, but a guest would find it garbled. Cards also respell some words, so `Eiweiß` is printed as `eiweiss`.
4. **Should a shortfall that's too small to print bring on a whole minimum?** Sixteen cups of stock are printed as `3.785 l`. With `on hand: 3.785 l` and `minimum: 20 l`, the step says `Make: 20 l` and `Left over: 20 l`, for want of 0.4 ml.
5. **Does speed matter for very large books with uneven amounts?** I used four-digit yields, densities and mixed units, with a rate in every third dish. 300 recipes in 4 levels with 40 dishes took 0.2 s, and 1,000 in 8 levels with 100 dishes took 7 s. With 3,000 recipes and 500 dishes, 6 levels took 39 s, and 12 levels took 8.5 minutes and printed 100 MB. That last took 44 s with round yields and densities. I don't count it as a bug, since no real menu is that large.
6. **Should these two be accepted?** `density: 9 G PER 10 ML` is refused for its `PER`, though the other keywords and the units can be in capitals. So are two files joined into one, if the second has a byte order mark before its first heading. Both messages give the line, but it looks correct.

### What else I tried, and found no bug in

- 3,000 small kitchens with known answers, with fractions of hundreds of digits and up to 2^63 - 1 guests. What's on hand was at the need, or just over or under it, and many multiples and packs fitted exactly.
- 1,500 random kitchens, of which 910 were accepted, each against a copy with its sections and lines shuffled, and with capitals, tabs, no-break spaces, decomposed accents and comments. Only `PER` made a difference.
- 20,000 small random edits of the example. None crashed, and none that was refused printed any sheets.
- UTF-16, Latin-1 and bare CR files, and Unicode line breaks inside a comment. All are refused.
- Input and output pipes that stall for 75 s, a named pipe, a non-blocking or closed output, and a signal during a read. None gave part of an answer with exit code 0.
- Repeated, empty and wrong options, and file names with a dash, a newline or bytes that aren't UTF-8.
