{
  "members": ["ann", "bo", "cy", "di", "ed"],
  "clerks": ["kim"],
  "quorum": 3
}
