ingredient butter
  allergens: milk
ingredient olive oil
  allergens: none
ingredient flour
  allergens: wheat

recipe roux
  yield: 200 g
  100 g butter
  100 g flour

# A dish lists what one guest is served.
dish Gravy, no dairy
  guests: 20
  15 g roux
  replace: butter -> olive oil
