{
  "currency": "EUR",
  "word_rate": 0.12,
  "bands": [
    {"name": "new", "pays_percent": 100},
    {"name": "75-84%", "pays_percent": 60},
    {"name": "85-99%", "pays_percent": 40},
    {"name": "exact", "pays_percent": 25},
    {"name": "repetition", "pays_percent": 10}
  ],
  "sentences": [
    {"id": "1", "words": 14, "band": "new"},
    {"id": "2", "words": 26, "band": "new"},
    {"id": "3", "words": 18, "band": "75-84%"},
    {"id": "4", "words": 15, "band": "85-99%"},
    {"id": "5", "words": 5, "band": "75-84%"},
    {"id": "6", "words": 22, "band": "exact"},
    {"id": "7", "words": 14, "band": "repetition"},
    {"id": "8", "words": 20, "band": "new"},
    {"id": "9", "words": 21, "band": "85-99%"},
    {"id": "10", "words": 14, "band": "repetition"}
  ]
}
