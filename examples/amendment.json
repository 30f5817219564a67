{
  "cancel": [5],
  "claims": [
    {"number": 3, "refers_to": [2, 1]},
    {"number": 6, "refers_to": []},
    {"number": 8},
    {"number": 10, "refers_to": [6, 7, 8]}
  ],
  "pages": {"drawings": 57}
}
