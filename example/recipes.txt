# Ingredients

ingredient butter
  allergens: milk
  density: 0.91 g/ml
ingredient olive oil
  allergens: none
ingredient flour
  allergens: wheat
  density: 125 g per cup
ingredient celery
  allergens: celery
ingredient chicken bones
  allergens: none
ingredient chicken breast
  allergens: none
ingredient water
  allergens: none
ingredient house seasoning  # The supplier hasn't sent its allergens yet.

# Recipes

recipe chicken stock
  yield: 4 l
  2 kg chicken bones
  200 g celery
  5 l water

recipe roux
  yield: 200 g
  100 g butter
  100 g flour

recipe velouté
  yield: 1 l
  density: 1.05 g/ml
  120 g roux
  1 1/4 l chicken stock

recipe chicken suprême
  yield: 10 portions
  10 each chicken breast
  2 tbsp butter
  840 g velouté
