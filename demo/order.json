{
  "customer": {
    "id": "C-20417",
    "name": "Ann Lee",
    "email": "ann.lee@example.org",
    "country": "GB",
    "postcode": "90210",
    "card": "4111111111111111"
  },
  "billed_to": "C-20417",
  "ordered": "2026-11-30",
  "shipped": "2026-11-28",
  "lines": [
    { "sku": "INS-204", "quantity": 3, "price": 19.99, "amount": 59.97 },
    { "sku": "TST-881", "quantity": 2, "price": 5.25, "amount": 10.05 },
    { "sku": "INS-204", "quantity": 1, "price": 19.99, "amount": 19.99 }
  ],
  "total": 90.01,
  "note": "Leave it with Mrs Okafor at number 12"
}
