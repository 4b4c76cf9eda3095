{
  "effects": ["block", "mail", "paint", "authorize"],
  "contexts": [
    {"name": "drawing", "forbids": ["block"], "required_for": ["paint"]},
    {"name": "transaction", "forbids": ["mail"]},
    {"name": "request", "requires": ["authorize"]}
  ],
  "inheritances": [
    {"name": "await", "while_open": ["drawing", "transaction", "request"]},
    {"name": "background", "for_life": ["transaction"]},
    {"name": "detach"}
  ],
  "exemptions": [
    {"name": "first_frame", "allows": ["block"], "only_for": ["drawing"]}
  ]
}
