import ./times { day, hour }

const policy = Policy { lifetime: 14 * day, renewals: 2, clock_error: hour }
const biscuit = ListingId { poster: 0, serial: 0 }

// Returns a shelter that posted Biscuit at time 0 for 14 days, and the record that it sent.
fn posted() -> (Node, Record) {
  var shelter = Node(0, policy)
  record = shelter.post("Biscuit", 14 * day, 0)
  (shelter, record)
}

test "a listing shows until it expires" {
  (shelter, _) = posted()
  expect shelter.shows(biscuit, 14 * day - 1)
  expect not shelter.shows(biscuit, 14 * day)
}

test "a lifetime can't be empty or longer than the policy allows" {
  var shelter = posted().0
  lifetime = each(0, 14 * day + 1)
  expect shelter.post("Mochi", lifetime, 0) fails :bad_lifetime
  expect shelter.renew(biscuit, lifetime, day) fails :bad_lifetime
}

test "a renewal counts from now, and renewals run out" {
  var shelter = posted().0
  expect shelter.renew(biscuit, 14 * day, 10 * day).listing.expires == 24 * day
  expect shelter.renew(biscuit, 5 * day, 20 * day).listing.expires == 25 * day
  expect shelter.renew(biscuit, 14 * day, 21 * day) fails :no_renewals_left
}

test "a renewal can't revive a listing or shorten it" {
  var shelter = posted().0
  expect shelter.renew(biscuit, 14 * day, 14 * day) fails :expired
  expect shelter.renew(biscuit, each(day, 13 * day), day) fails :no_extension
}

test "a withdrawal is final, and a returned animal gets a new listing" {
  var shelter = posted().0
  expect shelter.withdraw(biscuit).status == :confirmed
  expect shelter.renew(biscuit, 14 * day, day) fails :withdrawn
  expect shelter.withdraw(biscuit) fails :withdrawn

  again = shelter.post("Biscuit", 14 * day, day)
  expect shelter.shows(again.listing.id, day)
  expect not shelter.shows(biscuit, day)
}

test "a node can't withdraw a listing that it has never seen" {
  var mirror = Node(1, policy)
  expect mirror.withdraw(biscuit) fails :unknown
}
