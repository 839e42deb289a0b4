{
  "members": ["ann", "bo", "cy", "di", "ed"],
  "clerks": ["kim"],
  "quorum": 3,
  "majority": "1/2",
  "supermajority": "3/4",
  "protest_share": "1/5",
  "parcels": {
    "10-elm": { "area": 1500, "owners": ["lee", "pat"] },
    "11-elm": { "area": 500, "owners": ["raj"] },
    "14-elm": { "area": 499, "owners": ["sue"] },
    "elm-park": { "area": 7501, "owners": ["city"] },
    "1-mill": { "area": 9000, "owners": ["raj"] },
    "5-mill": { "area": 4000, "owners": ["tom"] }
  },
  "cases": {
    "Z-1": {
      "title": "Rezone 12 Elm Street for apartments",
      "nearby": ["10-elm", "11-elm", "14-elm", "elm-park"]
    },
    "Z-2": { "title": "Allow a boatyard at 3 Mill Lane", "nearby": ["1-mill", "5-mill"] }
  }
}
