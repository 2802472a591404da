# The fruit mix is made and dried ahead of time, so it's weighed after drying.
# Black tea and Cinnamon are in pantry.tea.

blend Orchard tea
  600 g Black tea
  100 g Cinnamon
  dried 300 g Fruit mix

blend Fruit mix
  3 kg Apple
  1 kg Orange peel

ingredient Apple
  loss 85%

ingredient Orange peel
  loss 70%
  allergens sulphites
