{
  "terms": 30,
  "payments": [
    {
      "id": "P1",
      "date": "2024-03-16",
      "amount": 335.00,
      "invoice": "INV-000417",
      "payer": {"party": "shipper", "name": "Acme Tea"}
    }
  ],
  "refunds": [
    {
      "id": "R1",
      "date": "2024-03-18",
      "amount": 100.00,
      "payer": {"party": "shipper", "name": "Acme Tea"}
    }
  ]
}
