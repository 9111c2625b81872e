{
  "terminal": "North Quay",
  "as_of": "2024-03-18",
  "precedence": ["shipper", "terminal", "line", "nobody"],
  "tariffs": [
    {
      "container_type": "40ft",
      "from": "2024-01-01",
      "free_days": 3,
      "scale": [
        {"from_day": 1, "rate": 10.00},
        {"from_day": 4, "rate": 20.00},
        {"from_day": 7, "rate": 40.00}
      ],
      "moves": {"receive": 50.00, "load": 120.00, "shift": 35.00, "inspect": 90.00}
    }
  ],
  "sailings": [
    {
      "id": "AURORA-12",
      "cutoff": "2024-03-08",
      "departs": "2024-03-10",
      "changes": [
        {"id": "late-1", "announced": "2024-03-09", "cutoff": "2024-03-08", "departs": "2024-03-12"}
      ]
    },
    {"id": "BOREAL-7", "cutoff": "2024-03-14", "departs": "2024-03-15"}
  ],
  "visits": [
    {
      "id": "V1",
      "container": "MSKU1234565",
      "container_type": "40ft",
      "shipper": "Acme Tea",
      "line": "Blue Line",
      "sailing": "AURORA-12",
      "booked": "2024-02-20",
      "gate_in": "2024-03-06",
      "ready": "2024-03-07",
      "left": "2024-03-15",
      "holds": [{"id": "hold-1", "placed": "2024-03-11", "released": "2024-03-13"}],
      "rolls": [{"id": "roll-1", "date": "2024-03-12", "to": "BOREAL-7"}],
      "moves": [
        {"id": "M1", "date": "2024-03-06", "kind": "receive"},
        {"id": "M2", "date": "2024-03-12", "kind": "shift", "delay": "roll-1"},
        {"id": "M3", "date": "2024-03-15", "kind": "load"}
      ]
    }
  ],
  "rulings": [
    {"delay": "late-1", "date": "2024-03-16", "cause": "line"},
    {"delay": "hold-1", "date": "2024-03-16", "cause": "shipper"},
    {"delay": "roll-1", "date": "2024-03-17", "cause": "terminal"}
  ]
}
