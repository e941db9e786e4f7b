// The rules that each node follows. A node never sees the true time, only its own clock, which the
// caller passes in. The caller has to save the node after each change, before it sends anything.
import ./records { Listing, ListingId, NodeId, Policy, Record }
import ./times { Span, Time }

pub type Node {
  pub readonly id: NodeId,
  pub readonly policy: Policy,
  pub readonly next_serial: Int = 0,
  pub readonly records: Map<ListingId, Record> = Map(),
}
  claim every id, record in @records { record.listing.id == id }

// Why a node won't do what its operator asked.
pub table Refusal  | reason: Str {
  bad_lifetime     | "a lifetime must be above zero, and at most the longest lifetime"
  not_poster       | "only its poster can"
  unknown          | "it has no such listing"
  withdrawn        | "the listing was withdrawn"
  expired          | "the listing has expired"
  no_renewals_left | "no renewals are left"
  no_extension     | "the listing already lasts that long"
}

pub fn Node.new(id: NodeId, policy: Policy) -> Node { Node { id, policy } }

pub fn Node.shows(self, id: ListingId, clock: Time) -> Bool {
  claim result
    == (@records.get(id) is some(held) and held.status is :listed and clock < held.listing.expires)

  @records.get(id) is some(record) and record.is_visible(clock)
}

pub fn Node.post(edit self, animal: Str, lifetime: Span, clock: Time) -> Record {
  expires = @expiry_after(lifetime, clock)
  id = ListingId { poster: @id, serial: @next_serial }
  @next_serial += 1
  @store(Record { listing: Listing { id, animal, renewals: 0, expires }, status: :listed })
}

pub fn Node.renew(edit self, id: ListingId, lifetime: Span, clock: Time) -> Record {
  if id.poster != @id { fail Refusal.not_poster }
  current = @open_listing(id)
  if clock >= current.expires { fail Refusal.expired }
  if current.renewals >= @policy.renewals { fail Refusal.no_renewals_left }
  expires = @expiry_after(lifetime, clock)

  // If a renewal could shorten a listing, an older version could outlive the poster's withdrawal.
  if expires <= current.expires { fail Refusal.no_extension }

  listing = Listing { ..current, renewals: current.renewals + 1, expires }
  @store(Record { listing, status: :listed })
}

// Records an adoption. It works on a listing that has just expired too, since a node with a slower
// clock may still be showing it.
pub fn Node.withdraw(edit self, id: ListingId) -> Record {
  listing = @open_listing(id)
  @store(Record { listing, status: if id.poster == @id { :confirmed } else { :reported } })
}

fn Node.expiry_after(self, lifetime: Span, clock: Time) -> Time {
  if not (0 < lifetime <= @policy.lifetime) { fail Refusal.bad_lifetime }
  clock + lifetime
}

fn Node.open_listing(self, id: ListingId) -> Listing {
  record = @records.get(id) else fail Refusal.unknown
  if record.is_withdrawal() { fail Refusal.withdrawn }
  record.listing
}

fn Node.store(edit self, take record: Record) -> Record {
  @records[record.listing.id] = record
  record
}
