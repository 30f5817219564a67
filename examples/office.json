{
  "method": "direct_references",
  "filing": 300,
  "excess_claims": [{"above": 5, "price": 100}],
  "excess_independent": [{"above": 2, "price": 500}],
  "alternatives": 800,
  "size": [{"above": 100, "price": 400, "per": 50}],
  "late": {"flat": 150, "percent": 10},
  "discounts": {"small": 60, "micro": 80}
}
