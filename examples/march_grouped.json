{
  "formula": [
    { "name": "API calls",
      "charge": { "graduated": { "quantity": "calls", "tiers": [
        { "up_to": 100000, "price": 0 },
        { "up_to": 1000000, "price": "call_price" },
        { "price": 0.0005 }
      ] } },
      "cap": 1000 },
    { "name": "Seats",
      "charge": { "per_unit": { "quantity": "seats", "price": 15 } },
      "minimum": 150 },
    { "name": "Commitment",
      "charge": { "minimum_spend": { "of": ["API calls", "Seats"], "amount": 850 } } },
    { "name": "Tax",
      "charge": { "percent": { "of": ["API calls", "Seats", "Commitment"], "rate": "tax_rate" } } }
  ],
  "inputs": { "calls": 1400000, "call_price": 0.001, "seats": 8, "tax_rate": 8.25 },
  "corrections": [
    { "name": "Duplicate events", "group": "Usage", "add": { "calls": -550000 } },
    { "name": "Contract price", "group": "Usage", "set": { "call_price": 0.0009 } },
    { "name": "Seat recount", "set": { "seats": 9 } },
    { "name": "New tax rate", "set": { "tax_rate": 8.875 } }
  ]
}
