{
  "senders": ["127.0.0.1"],
  "peers": [
    {"name": "archive", "address": "127.0.0.1:9001", "headings": ["*"], "except": ["NO*"]},
    {"name": "airport", "address": "127.0.0.1:9002", "headings": ["SA*", "FT??31 EG*"]}
  ]
}
