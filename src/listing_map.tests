import ./records { AnimalId }

pub fn as_map<V: Plain + Equal>(listings: ListingMap<V>) -> Map<ListingId, V> {
  Map.of_pairs(listings.values.iter().map((listing, value) => (listing, value)))
}

test "an entry speaks for its own listing and that animal's earlier ones, until it's removed" {
  rex = AnimalId { poster: 1, serial: 1 }
  id = AnimalId { poster: each(0..3), serial: each(0..3) }
  listing = Listing { id, animal: "", number: each(1..4), renewals: 0, expires: 0 }
  var listings = ListingMap<Int>()
  listings.put((rex, 2), 7)
  expect listings.has_this_or_later(listing) == (id == rex and listing.number <= 2)
  listings.remove((rex, 2))
  expect not listings.has_this_or_later(listing)
}
