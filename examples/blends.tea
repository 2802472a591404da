# Every weight is taken before drying.

blend Holiday tea
  600 g House chai
  250 g Apple pieces
  100 g Black tea
   40 g Almond flakes
   10 g Cinnamon

blend House chai
  1.5 kg Black tea
  500 g Spice mix

blend Spice mix
  50 g Ginger
  48 g Cinnamon
   2 g Caramel flavouring
