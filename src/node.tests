import ./times { day, hour }

const policy = Policy { lifetime: 14 * day, renewals: 2, clock_error: hour }
const biscuit = AnimalId { poster: 0, serial: 0 }

// Returns a shelter that posted Biscuit at time 0 for 14 days, and the record that it sent.
fn posted() -> (Node, Record) {
  var shelter = Node(0, policy)
  record = shelter.post("Biscuit", 14 * day, 0)
  (shelter, record)
}

// Records an adoption at a node that's expected to hold the listing.
fn Node.adopt_held(edit self, id: AnimalId) -> Record {
  @adopt(id, "Biscuit", 0).withdrawal else panic("it only made a note")
}

test "a listing shows until it expires" {
  (shelter, _) = posted()
  expect shelter.shows(biscuit, 14 * day - 1)
  expect not shelter.shows(biscuit, 14 * day)
}

test "a lifetime can't be empty or longer than the policy allows" {
  var shelter = posted().0
  lifetime = each(0, 14 * day + 1)
  expect shelter.post("Mochi", lifetime, 0) fails :bad_lifetime
  expect shelter.renew(biscuit, lifetime, day) fails :bad_lifetime
}

test "a renewal counts from now, and renewals run out" {
  var shelter = posted().0
  expect shelter.renew(biscuit, 14 * day, 10 * day).listing.expires == 24 * day
  expect shelter.renew(biscuit, 5 * day, 20 * day).listing.expires == 25 * day
  expect shelter.renew(biscuit, 14 * day, 21 * day) fails :no_renewals_left
}

test "a renewal can't revive a listing or shorten it" {
  var shelter = posted().0
  expect shelter.renew(biscuit, 14 * day, 14 * day) fails :expired
  expect shelter.renew(biscuit, each(day, 13 * day), day) fails :no_extension
}

test "a withdrawal is final, and doesn't cover another post" {
  var shelter = posted().0
  expect shelter.adopt_held(biscuit).status == :confirmed
  expect shelter.renew(biscuit, 14 * day, day) fails :withdrawn
  expect shelter.adopt_held(biscuit) fails :withdrawn

  again = shelter.post("Biscuit", 14 * day, day)
  expect shelter.shows(again.listing.id, day)
  expect not shelter.shows(biscuit, day)
}

test "a node notes the adoption of a listing that it has never seen, and the last note counts" {
  var mirror = Node(1, policy)
  for clock in each<List<Int>>([day], [0, day], [2 * day, day]) {
    note = Note { id: biscuit, animal: "Biscuit", made_at: clock }
    expect mirror.adopt(biscuit, "Biscuit", clock) == Adoption { withdrawal: none, note }
  }

  expect mirror.forget_note_if_due(biscuit, 43 * day + 4 * hour - 1) is none
  expect mirror.forget_note_if_due(biscuit, 43 * day + 4 * hour) is not none
}

fn mirror_with(record: Record) -> Node {
  var mirror = Node(1, policy)
  expect mirror.receive(record, 0).receipt == :stored(record)
  mirror
}

test "a listing that arrives late keeps its expiry" {
  listed = posted().1
  var mirror = Node(1, policy)
  expect mirror.receive(listed, 14 * day).receipt == :ignored(:expired)
  expect mirror.receive(listed, 14 * day - 1).receipt == :stored(listed)
  expect not mirror.shows(biscuit, 14 * day)
  expect not mirror.would_share(listed, 14 * day)
}

test "a mirror can't renew" {
  var mirror = mirror_with(posted().1)
  expect mirror.renew(biscuit, 14 * day, day) fails :not_poster
}

test "an old version doesn't replace a renewal" {
  var (shelter, listed) = posted()
  var mirror = mirror_with(listed)
  renewed = shelter.renew(biscuit, 14 * day, day)
  expect mirror.receive(renewed, day).receipt == :stored(renewed)
  expect mirror.receive(listed, day).receipt == :ignored(:old_news)
}

test "a listing is refused only if no two good clocks explain its expiry" {
  listed = posted().1
  var mirror = Node(1, policy)
  expect mirror.receive(listed, -2 * hour - 1).receipt == :ignored(:too_long)
  expect mirror.receive(listed, -2 * hour).receipt == :stored(listed)
}

test "a withdrawal can overtake its listing" {
  var (shelter, listed) = posted()
  var mirror = mirror_with(shelter.adopt_held(biscuit))
  expect mirror.receive(listed, day).receipt == :ignored(:withdrawn)
}

test "after a withdrawal is forgotten, a clock can jump back by twice its error" {
  var (shelter, listed) = posted()
  withdrawal = shelter.adopt_held(biscuit)
  var mirror = mirror_with(withdrawal)
  expect mirror.forget_if_due(biscuit, 14 * day + 2 * hour - 1) is none
  expect mirror.forget_if_due(biscuit, 14 * day + 2 * hour) is not none
  expect mirror.receive(listed, 14 * day).receipt == :ignored(:expired)
  expect mirror.receive(withdrawal, 14 * day + 2 * hour).receipt == :ignored(:outlived)
  expect mirror.records.is_empty()
}

test "a poster confirms a mirror's withdrawal with its last version" {
  var (shelter, listed) = posted()
  var mirror = mirror_with(listed)
  report = mirror.adopt_held(biscuit)
  renewed = shelter.renew(biscuit, 14 * day, 10 * day)
  expect mirror.receive(renewed, 20 * day).receipt == :ignored(:withdrawn)

  confirmation = Record { listing: renewed.listing, status: :confirmed }
  expect shelter.receive(report, 20 * day).receipt == :stored(confirmation)
  expect mirror.forget_if_due(biscuit, 30 * day) is none
  expect mirror.receive(confirmation, 30 * day).receipt == :stored(confirmation)
  expect mirror.forget_if_due(biscuit, 30 * day) is not none
}

test "a renewal's unconfirmed withdrawal replaces an older one, unless it's already due" {
  var (shelter, listed) = posted()
  var mirror = mirror_with(Record { ..listed, status: :reported })
  newer = Record { ..shelter.renew(biscuit, 14 * day, day), status: :reported }
  expect mirror.receive(newer, 29 * day + 2 * hour).receipt == :ignored(:outlived)
  expect mirror.receive(newer, 29 * day + 2 * hour - 1).receipt == :stored(newer)
}

test "a poster never takes its own listing back, whatever its clock says" {
  var (shelter, listed) = posted()
  expect shelter.forget_if_due(biscuit, 15 * day) is not none
  expect shelter.receive(listed, day).receipt == :ignored(:own_listing)
  expect shelter.adopt(biscuit, "Biscuit", day) fails :unknown
}

test "a node tells its caller of a mark once, whichever of the withdrawal and the return came first" {
  var shelter = posted().0
  withdrawal = shelter.adopt_held(biscuit)
  returned = shelter.relist(biscuit, 14 * day, :new_stay, day)
  (first, second) = each((withdrawal, returned), (returned, withdrawal))
  var mirror = Node(1, policy)
  expect mirror.receive(first, day).new_mark is none
  expect mirror.receive(second, day).new_mark
    == Mark { listing: (biscuit, 1), due: 14 * day + 2 * hour }
  expect mirror.receive(withdrawal, day).new_mark is none
}
