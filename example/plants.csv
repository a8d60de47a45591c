Name,Habit,Leaf arrangement,Leaf type,Leaf length (cm),Stem,Thorns,Flower colour,Petals,Height (m)
Japanese knotweed,herb,alternate,simple,5-15,hollow,no,white,5,1-3
Giant knotweed,herb,alternate,simple,20-40,hollow,no,white/green,5,2-5
Giant hogweed,herb,alternate,compound,100-300,hollow,no,white,5,2-5
Himalayan balsam,herb,opposite/whorled,simple,6-23,hollow,no,pink/white,5,1-2.5
Purple loosestrife,herb,opposite/whorled,simple,3-10,solid,no,purple,6,0.6-2
Garlic mustard,herb,alternate,simple,3-12,?,no,white,4,0.3-1
Japanese barberry,shrub,alternate,simple,1-3,solid,yes,yellow,6,0.6-2.5
Multiflora rose,shrub,alternate,compound,5-11,solid,yes,white/pink,5,1-5
Amur honeysuckle,shrub,opposite,simple,4-9,hollow,no,white/yellow,5,2-6
Tree of heaven,tree,alternate,compound,30-90,solid,no,green/yellow,5,6-25
Kudzu,vine,alternate,compound,10-25,solid,no,purple,5,
Oriental bittersweet,vine,alternate,simple,2-13,solid,no,green,5,
