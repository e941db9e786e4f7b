// The lemmas that `Cluster.deliver` and `Cluster.adopt` cite.
part of cluster

// With good clocks, whatever can make a node withdraw a listing goes back to a recent adoption.
proof fn known_adoption_is_near(cluster: Cluster, at: NodeId, message: Record) {
  require at < cluster.sites.size, cluster.issued.has(message)

  claim if all_kept_time(cluster.sites)
      and (message.status is not :listed
        or is_known_adopted(cluster.sites[at].node, message.listing)) {
    began_near_adoption(cluster.policy, cluster.adopted, message.listing)
  }
}

// A message can only mark its own listing or that of the record that it meets, and either mark
// would last long enough.
proof fn new_mark_is_settled(cluster: Cluster, at: NodeId, message: Record) {
  require at < cluster.sites.size, cluster.issued.has(message)

  claim if cluster.sites[at].node.records.get(message.listing.id) is some(held) {
    would_settle(cluster, message, held) and would_settle(cluster, held, message)
  }

  prove cluster.issued.has(Record { listing: message.listing, status: :listed })

  if cluster.sites[at].node.records.get(message.listing.id) is some(held) {
    prove cluster.issued.has(Record { listing: held.listing, status: :listed })
  }
}

// With good clocks, a live listing never lasts too long to be taken. A node can only turn it away
// as its own, or for a withdrawal or a mark, and then it accounts for that listing already.
proof fn live_message_is_welcome(cluster: Cluster, at: NodeId, message: Record) {
  require at < cluster.sites.size, cluster.issued.has(message)
  require has_good_clocks(cluster.sites, cluster.sites[at], message.listing.id)
  require cluster.now + cluster.sites[at].skew < message.listing.expires

  spec site = cluster.sites[at]
  spec listing = message.listing
  claim listing.expires
    <= cluster.now + site.skew + cluster.policy.lifetime + 2 * cluster.policy.clock_error
  claim if listing.id.poster == at or site.node.marks.reaches(listing) {
    accounts_for(site, listing)
  }

  claim if site.node.records.get(listing.id) is some(held) {
    cluster.issued.has(held) and (held.status is :listed or has_heard(site, held.listing))
  }
}

// More records never unsettle a listing.
proof fn stays_settled(policy: Policy, before: Set<Record>, after: Set<Record>) {
  require every record in before { after.has(record) }

  claim every listing: ListingId {
    every clock: Int {
      if is_settled_by(policy, before, listing, clock) {
        is_settled_by(policy, after, listing, clock)
      }
    }
  }
}

// Whether the mark would last long enough, if this withdrawal gave way to that later record.
spec fn would_settle(cluster: Cluster, withdrawal: Record, later: Record) -> Bool {
  Listing { id, number, .. } = withdrawal.listing
  due = mark_deadline(cluster.policy, withdrawal, later.listing)
  if withdrawal.status is not :listed and number < later.listing.number {
    is_settled_by(cluster.policy, cluster.issued, (id, number), due)
  }
}
