{
  "ladders": [
    {
      "name": "standard",
      "credit_months": 12,
      "steps": [
        {"days_before": 90, "percent": 25, "minimum": 250},
        {"days_before": 60, "percent": 50},
        {"days_before": 30, "percent": 75, "credit_only": true},
        {"days_before": 14, "percent": 100}
      ]
    }
  ],
  "events": [
    {"date": "2027-01-08", "event": "book", "booking": "MED", "guest": "Ann", "sails": "2027-09-01", "fare": 2000, "taxes": 300, "ladder": "standard"},
    {"date": "2027-01-08", "event": "pay", "id": "VISA-1", "booking": "MED", "payer": "Ann", "amount": 2300, "taxes": 300},
    {"date": "2027-03-01", "event": "set_taxes", "booking": "MED", "taxes": 340},
    {"date": "2027-03-01", "event": "pay", "id": "AMEX-2", "booking": "MED", "payer": "Ben", "amount": 40, "taxes": 40}
  ]
}
