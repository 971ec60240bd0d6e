dish Chicken suprême
  guests: 100
  1 portion chicken suprême

dish Chicken suprême, no dairy
  guests: 20
  1 portion chicken suprême
  replace: 100 g butter -> 80 ml olive oil

dish Chicken soup
  guests: 40
  100 ml velouté
  150 ml chicken stock
  1 g house seasoning
