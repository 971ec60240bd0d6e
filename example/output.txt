PULL LIST
=========

   989.1 g  butter
   1.15 kg  celery
   11.5 kg  chicken bones
  120 each  chicken breast
     816 g  flour
      40 g  house seasoning
  119.9 ml  olive oil
   28.75 l  water

PREP, IN ORDER
==============

Step 1: roux
  For: Chicken suprême; Chicken soup
  Make: 1.44 kg (7.2 batches)
    720 g  butter
    720 g  flour

Step 2: chicken stock
  For: Chicken suprême; Chicken suprême, no dairy; Chicken soup
  Make: 23 l (5.75 batches)
    11.5 kg  chicken bones
    1.15 kg  celery
    28.75 l  water

Step 3: velouté
  For: Chicken suprême; Chicken soup
  Make: 12 l (12 batches)
    1.44 kg  roux, from step 1
       15 l  chicken stock, from step 2

Step 4: chicken suprême
  For: Chicken suprême
  Make: 100 portions (10 batches)
    100 each  chicken breast
    295.7 ml  butter
      8.4 kg  velouté, from step 3

Step 5: roux [olive oil for butter]
  For: Chicken suprême, no dairy
  Make: 192 g (0.96 batches)
    76.8 ml  olive oil (in place of butter)
       96 g  flour

Step 6: velouté [olive oil for butter]
  For: Chicken suprême, no dairy
  Make: 1.6 l (1.6 batches)
    192 g  roux [olive oil for butter], from step 5
      2 l  chicken stock, from step 2

Step 7: chicken suprême [olive oil for butter]
  For: Chicken suprême, no dairy
  Make: 20 portions (2 batches)
     20 each  chicken breast
    43.06 ml  olive oil (in place of butter)
     1.68 kg  velouté [olive oil for butter], from step 6

PLATING
=======

Chicken suprême: 100 guests
  per guest        in all
  1 portion  100 portions  chicken suprême, from step 4

Chicken suprême, no dairy: 20 guests
  per guest       in all
  1 portion  20 portions  chicken suprême [olive oil for butter], from step 7

Chicken soup: 40 guests
  per guest  in all
     100 ml     4 l  velouté, from step 3
     150 ml     6 l  chicken stock, from step 2
        1 g    40 g  house seasoning

ALLERGEN CARDS
==============

Chicken suprême
  Allergens:
    celery  in celery
    milk    in butter
    wheat   in flour
  Ingredients: butter, celery, chicken bones, chicken breast, flour, water

Chicken suprême, no dairy
  Allergens:
    celery  in celery
    wheat   in flour
  Ingredients: celery, chicken bones, chicken breast, flour, olive oil, water

Chicken soup
  Allergens:
    celery   in celery
    milk     in butter
    wheat    in flour
    UNKNOWN  may be in house seasoning
  Ingredients: butter, celery, chicken bones, flour, house seasoning, water
