# Raw ingredients. A loss is the share of the weight that disappears in drying.

ingredient Black tea
  loss 3%

ingredient Apple pieces
  loss 80%

ingredient Ginger
  loss 60%

ingredient Cinnamon

ingredient Almond flakes
  loss 2%
  allergens tree nuts

ingredient Caramel flavouring
  allergens milk, soy
