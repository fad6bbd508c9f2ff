[
  {
    "supplier": "Acme",
    "reach_back_days": 14,
    "grades": [
      {
        "name": "cardboard",
        "price_per_tonne": 120.00,
        "limits": { "moisture": 12, "unwanted": 1.5 },
        "downgrades": [{ "measure": "unwanted", "over": 5, "to": "mixed" }]
      },
      { "name": "mixed", "price_per_tonne": 70.00, "limits": { "moisture": 12, "unwanted": 8 } }
    ],
    "testing": {
      "levels": [
        { "name": "normal", "one_in": 10 },
        { "name": "tightened", "one_in": 3 },
        { "name": "every load", "one_in": 1 }
      ],
      "passes_to_relax": 3
    }
  }
]
