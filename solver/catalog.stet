// Keeps what each group offers to a plan. A group is an index into `offers`.
//
// Lots that fit the same requirements on the same terms are merged, so a group with many rows
// usually has a short offer, and reuse needs no memory for each row.

import ./assignment { Count, Lot }

pub data Kind { suits: List<Int>, stands_in_for: List<Int> }

pub fn Kind.fits(self) -> List<Int> { @suits + @stands_in_for }

// How many units there are of each kind.
pub type Offer = Map<Int, Count>

pub type Catalog {
  // A kind's number is its position here.
  kinds: Map<Kind, Int>,
  pub readonly offers: List<Offer>,
  // How many of the caller's items could fill a place, which only decides what's modest.
  pub readonly row_count: Int = 0,
}

pub fn Catalog.new() -> Catalog { Catalog { kinds: Map(), offers: [] } }

// Adds a group. Its quantities have to add up to an Int. `row_count` is how many of its items could
// fill a place. That's no part of its offer, and only decides whether the list is modest.
pub fn Catalog.add(edit self, take lots: List<Lot>, row_count: Int) {
  @row_count += row_count
  var offer = Map<Int, Count>()
  for lot in take lots {
    Lot { quantity, suits, stands_in_for } = take lot
    kind = @kinds.get_or_insert(Kind { suits, stands_in_for }, @kinds.size)
    offer.get_or_insert(kind, 0) += quantity
  }

  @offers.push(offer)
}

pub fn Catalog.kind_count(self) -> Size { @kinds.size }
pub fn Catalog.kind(self, number: Int) -> read Kind { @kinds.key_at(number) }

// Returns what these groups offer between them, on top of another offer.
pub fn Catalog.merged(self, groups: [Int], take offer: Offer = Map()) -> Offer {
  for group in groups {
    for kind, units in @offers[group] { offer.get_or_insert(kind, 0) += units }
  }

  offer
}

// Returns the same, with one lot for each kind.
pub fn Catalog.lots(self, groups: [Int], take offer: Offer = Map()) -> List<Lot> {
  @merged(groups, offer).map((kind, quantity) => Lot {
    quantity,
    suits: @kind(kind).suits,
    stands_in_for: @kind(kind).stands_in_for,
  })
}
