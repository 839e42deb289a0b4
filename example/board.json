{
  "members": ["ann", "bo", "cy", "di", "ed"],
  "clerks": ["kim"],
  "quorum": 3,
  "majority": "1/2",
  "cases": {
    "Z-1": { "title": "Rezone 12 Elm Street for apartments" },
    "Z-2": { "title": "Allow a boatyard at 3 Mill Lane" }
  }
}
