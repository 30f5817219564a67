{
  "claims": [
    {"number": 1},
    {"number": 2, "refers_to": [1]},
    {"number": 3, "refers_to": [1, 2]},
    {"number": 4, "refers_to": [3]},
    {"number": 5},
    {"number": 6, "refers_to": [5]},
    {"number": 7}
  ],
  "pages": {"description": 90, "claims": 3, "abstract": 1, "drawings": 7},
  "applicants": ["small", "micro"],
  "is_late": true
}
