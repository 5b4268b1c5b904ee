{
  "ladders": [
    {
      "name": "standard",
      "credit_months": 12,
      "steps": [
        {"days_before": 90, "percent": 25, "minimum": 250},
        {"days_before": 60, "percent": 50},
        {"days_before": 30, "percent": 75, "credit_only": true},
        {"days_before": 14, "percent": 100}
      ]
    },
    {
      "name": "saver",
      "credit_months": 12,
      "steps": [
        {"minimum": 100, "credit_only": true},
        {"days_before": 60, "percent": 100}
      ]
    }
  ],
  "events": [
    {"date": "2026-01-10", "event": "book", "booking": "ALASKA", "guest": "Ann", "sails": "2026-07-04", "fare": 1800, "ladder": "saver"},
    {"date": "2026-01-10", "event": "pay", "id": "VISA-1", "booking": "ALASKA", "payer": "Ann", "amount": 1200},
    {"date": "2026-03-02", "event": "cancel", "booking": "ALASKA"},
    {"date": "2026-03-20", "event": "promotion", "id": "COMEBACK", "owner": "Ann", "amount": 200, "expires": "2027-01-31", "restrictions": {"sail_by": "2027-12-31"}},
    {"date": "2026-04-01", "event": "book", "booking": "CARIB", "guest": "Ann", "sails": "2026-10-10", "fare": 3000, "ladder": "standard"},
    {"date": "2026-04-01", "event": "redeem", "credit": "FCC-ALASKA-1", "booking": "CARIB", "amount": 1100},
    {"date": "2026-04-01", "event": "redeem", "credit": "COMEBACK", "booking": "CARIB", "amount": 200},
    {"date": "2026-06-15", "event": "pay", "id": "AMEX-2", "booking": "CARIB", "payer": "Ben", "amount": 1700},
    {"date": "2026-10-05", "event": "line_cancel", "booking": "CARIB"},
    {"date": "2026-10-07", "event": "move", "booking": "CARIB", "sails": "2027-02-06"},
    {"date": "2026-11-20", "event": "move", "booking": "CARIB", "sails": "2027-08-14"}
  ]
}
