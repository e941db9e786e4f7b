// A map by listing that can also say whether it has any later listing of an animal. It's sorted,
// since one animal can have thousands.
import sorted { SortedMap }
import ./records { Listing, ListingId }

pub type ListingMap<V: Plain + Equal> { values: SortedMap<ListingId, V> }
  claim @values.is_valid()

pub fn ListingMap.new<V: Plain + Equal>() -> ListingMap<V> {
  claim every listing: ListingId { not result.has(listing) }

  ListingMap { values: SortedMap() }
}

pub fn ListingMap.get(self, listing: ListingId) -> V? { @values.get(listing) }

pub fn ListingMap.has(self, listing: ListingId) -> Bool { @get(listing) is not none }

pub fn ListingMap.has_this_or_later(self, listing: Listing) -> Bool {
  claim result == @reaches(listing)

  var from_here = @values.iter().at_least((listing.id, listing.number))
  from_here.next() is some(first) and first.key.0 == listing.id
}

// Whether the map has this listing, or a later one of its animal.
pub spec fn ListingMap.reaches(self, listing: Listing) -> Bool {
  any other: ListingId {
    @has(other) and other.0 == listing.id and other.1 >= listing.number
  }
}

pub fn ListingMap.put(edit self, listing: ListingId, value: V) {
  claim @get(listing) == value
  claim every other: ListingId { other == listing or @get(other) == (old self).get(other) }

  _ = @values.put(listing, value)
}

pub fn ListingMap.remove(edit self, listing: ListingId) {
  claim not @has(listing)
  claim every other: ListingId { other == listing or @get(other) == (old self).get(other) }

  _ = @values.remove(listing)
}
