[
  { "name": "customer id", "at": "/customer/id", "check": { "pattern": "C-\\d{5}" } },
  { "name": "email", "at": "/customer/email", "check": { "pattern": "[a-z.]+@[a-z]+\\.[a-z]{2,3}" } },
  { "name": "card", "at": "/customer/card", "check": { "all_of": [{ "pattern": "\\d{16}" }, "luhn"] } },
  { "name": "British postcode", "at": "/customer", "near": true, "check": { "when": [
    { "at": ["country", { "one_of": ["GB"] }] },
    { "at": ["postcode", { "pattern": "[A-Z]{1,2}\\d[A-Z\\d]? \\d[A-Z]{2}" }] }
  ] } },
  { "name": "billed to the customer", "at": "/billed_to", "check": { "refers_to": "/customer/id" } },
  { "name": "shipped after ordering", "at": "/shipped", "near": true, "check":
    { "compare": [{ "days": "" }, "at_least", { "days": "/ordered" }] } },
  { "name": "sku", "at": "/lines/*/sku", "check": { "pattern": "[A-Z]{3}-\\d{3}" } },
  { "name": "no repeated sku", "at": "/lines", "check": { "unique": "*/sku" } },
  { "name": "quantity", "at": "/lines/*/quantity", "check":
    { "all_of": [{ "max_places": 0 }, { "at_least": 1 }, { "at_most": 99 }] } },
  { "name": "line amount", "at": "/lines/*", "near": true, "check": { "compare": [
    { "field": "amount" }, "equal", { "times": [{ "field": "quantity" }, { "field": "price" }] }
  ] } },
  { "name": "total", "at": "/total", "check":
    { "compare": [{ "field": "" }, "equal", { "sum": "/lines/*/amount" }] } }
]
