// The land near a case, and how much of it a protest's signers own.
must not panic

import ./share { Share }
import ./words { Name }

// In any one unit, such as square feet.
pub type Area = Int where 1 <= it <= 1_000_000_000_000

pub data Parcel { area: Area, owners: List<Name> }

// The parcels are kept by name, so none is here twice.
pub data Land { parcels: Map<Name, Parcel> }

pub data Protest { signed_area: i128, total_area: i128, needed: Share, is_valid: Bool }

pub spec fn Land.is_neighbor(self, name: Name) -> Bool {
  any parcel in @parcels.values() { parcel.owners.has(name) }
}

pub fn Land.has_owner(self, name: Name) -> Bool {
  claim result == @is_neighbor(name)

  @parcels.any((_, parcel) => parcel.owners.has(name))
}

// The signers who own none of this land, in their order.
pub fn Land.strangers(self, signers: Set<Name>) -> List<Name> {
  claim result == signers.keys().filter(name => not @is_neighbor(name))

  var neighbors = Set<Name>()
  for _, parcel in @parcels {
    invariant every name in signers {
      neighbors.has(name)
        == any id, seen in @parcels { not _rest.has(id) and seen.owners.has(name) }
    }

    neighbors.extend(parcel.owners.filter(owner => signers.has(owner)))
  }

  prove every name in signers.keys() { neighbors.has(name) == @is_neighbor(name) }
  signers.keys().filter(name => not neighbors.has(name))
}

pub spec fn Land.total_area(self) -> Int { @parcels.values().sum(parcel => parcel.area) }

// Each parcel counts once if any of its owners has signed.
pub spec fn Land.area_of(self, signers: Set<Name>) -> Int {
  @parcels.values()
    .sum(parcel => if parcel.owners.any(owner => signers.has(owner)) { parcel.area } else { 0 })
}

pub spec fn Land.is_protested(self, signers: Set<Name>, needed: Share) -> Bool {
  @area_of(signers) > 0
    and @area_of(signers) * needed.denominator >= @total_area() * needed.numerator
}

pub spec fn Land.is_weighed_as(self, protest: Protest, signers: Set<Name>, needed: Share) -> Bool {
  protest.signed_area == @area_of(signers)
    and protest.total_area == @total_area()
    and protest.needed == needed
    and protest.is_valid == @is_protested(signers, needed)
}

pub fn Land.weigh_protest(self, signers: Set<Name>, needed: Share) -> Protest {
  claim @is_weighed_as(result, signers, needed)

  // However many people sign, they never speak for more land than there is.
  claim result.signed_area <= result.total_area
  claim if signers.is_empty() { not result.is_valid }

  var signed_area: i128 = 0, total_area: i128 = 0
  for _, parcel in @parcels {
    total_area += parcel.area
    if parcel.owners.any(owner => signers.has(owner)) { signed_area += parcel.area }
  }

  // A case with no land nearby can't be protested, though nothing is any share of nothing.
  is_valid = signed_area > 0 and signed_area * needed.denominator >= total_area * needed.numerator
  Protest { signed_area, total_area, needed, is_valid }
}

// Signing never harms a protest: one that's valid stays so when more people sign.
pub proof fn more_signers_never_hurt(land: Land, few: Set<Name>, more: Set<Name>, needed: Share) {
  require every name in few { more.has(name) }
  claim if land.is_protested(few, needed) { land.is_protested(more, needed) }
}

// A signature adds nothing if each of its owner's parcels has been signed for already.
pub proof fn co_owner_adds_nothing(land: Land, few: Set<Name>, more: Set<Name>, co_owner: Name) {
  require every name: Name { more.has(name) == (few.has(name) or name == co_owner) }
  require every parcel in land.parcels.values() {
    if parcel.owners.has(co_owner) { parcel.owners.any(owner => few.has(owner)) }
  }

  claim land.area_of(more) == land.area_of(few)
}
