{
  "title": "Invasive plants of roadsides and riverbanks",
  "pairs": [
    {
      "a": {
        "text": "Vine (twining round other plants)",
        "go_to": 2
      },
      "b": {
        "text": "Herb, shrub or tree",
        "go_to": 3
      }
    },
    {
      "a": {
        "text": "Leaves compound (in threes); flowers purple",
        "plant": "Kudzu"
      },
      "b": {
        "text": "Leaves simple; flowers green",
        "plant": "Oriental bittersweet"
      }
    },
    {
      "a": {
        "text": "Shrub or tree (woody)",
        "go_to": 4
      },
      "b": {
        "text": "Herb (dies back each year)",
        "go_to": 7
      }
    },
    {
      "a": {
        "text": "With thorns",
        "go_to": 5
      },
      "b": {
        "text": "Without thorns",
        "go_to": 6
      }
    },
    {
      "a": {
        "text": "Leaves simple, up to 4 cm long; flowers yellow",
        "plant": "Japanese barberry"
      },
      "b": {
        "text": "Leaves compound, over 4 cm long; flowers white or pink",
        "plant": "Multiflora rose"
      }
    },
    {
      "a": {
        "text": "Shrub with opposite leaves",
        "plant": "Amur honeysuckle"
      },
      "b": {
        "text": "Tree with alternate leaves",
        "plant": "Tree of heaven"
      }
    },
    {
      "a": {
        "text": "Leaves opposite or whorled",
        "go_to": 8
      },
      "b": {
        "text": "Leaves alternate",
        "go_to": 9
      }
    },
    {
      "a": {
        "text": "Stems hollow; petals 5",
        "plant": "Himalayan balsam"
      },
      "b": {
        "text": "Stems solid; petals 6",
        "plant": "Purple loosestrife"
      }
    },
    {
      "a": {
        "text": "Petals 4",
        "plant": "Garlic mustard"
      },
      "b": {
        "text": "Petals 5",
        "go_to": 10
      }
    },
    {
      "a": {
        "text": "Leaves compound (don't touch: the sap burns)",
        "plant": "Giant hogweed"
      },
      "b": {
        "text": "Leaves simple",
        "go_to": 11
      }
    },
    {
      "a": {
        "text": "Leaves under 18 cm long",
        "plant": "Japanese knotweed"
      },
      "b": {
        "text": "Leaves at least 18 cm long",
        "plant": "Giant knotweed"
      }
    }
  ]
}
