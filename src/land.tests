const fifth = Share { numerator: 1, denominator: 5 }

fn weigh(parcels: [(Area, List<Name>)], signers: [Name]) -> Protest {
  var land = Land { parcels: Map() }
  for index, (area, owners) in parcels { land.parcels["lot-{index}"] = Parcel { area, owners } }
  land.weigh_protest(Set.of(signers), fifth)
}

test "a parcel counts once, whether one of its owners signs or all of them" {
  signers: List<Name> = if each(true, false) { ["pat"] } else { ["lee", "pat"] }
  expect weigh([(15, ["lee", "pat", "pat"]), (85, ["city"])], signers)
    == Protest { signed_area: 15, total_area: 100, needed: fifth, is_valid: false }
}

test "a signature counts for every nearby parcel that its signer owns" {
  expect weigh([(15, ["lee", "pat"]), (5, ["pat"]), (80, ["city"])], ["pat"]).signed_area == 20
}

test "exactly the needed share is enough, and a hair less isn't" {
  expect weigh([(200_000_000_000, ["lee"]), (800_000_000_000, [])], ["lee"]).is_valid
  expect not weigh([(200_000_000_000, ["lee"]), (800_000_000_001, [])], ["lee"]).is_valid
}

expect not weigh([], ["lee"]).is_valid
