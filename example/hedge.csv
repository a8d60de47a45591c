Name,Habit,Thorns,Flower colour
Gorse,shrub,yes,yellow
Broom,shrub,no,yellow
Bindweed,vine,no,white/pink
