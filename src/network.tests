import ./records { Listing, Status }

const id = AnimalId { poster: 0, serial: 0 }

fn biscuit(status: Status) -> Record {
  Record { listing: Listing { id, animal: "Biscuit", renewals: 0, expires: 100 }, status }
}

test "a message on a slow link is overtaken, and still arrives after a cut" {
  var network = Network(2)
  network.link(0, 1, 50)
  network.send(0, 1, biscuit(:listed), 0)
  network.link(0, 1, 1)
  network.send(0, 1, biscuit(:confirmed), 10)
  network.cut(1, 0)
  expect network.peers(0).is_empty() and network.peers(1).is_empty()

  expect network.take_arrived(10) is none
  expect network.take_arrived(11)?.record == biscuit(:confirmed)
  expect network.next_arrival() == 50
  expect network.take_arrived(50)?.record == biscuit(:listed)
}

test "messages that arrive together keep their order, and the tape has each record once" {
  var network = Network(2)
  network.link(0, 1, 0)
  statuses = [Status.reported, Status.listed, Status.reported, Status.confirmed]
  for status in statuses { network.send(1, 0, biscuit(status), 0) }
  for status in statuses { expect network.take_arrived(0)?.record == biscuit(status) }
  expect network.carried(id, _ => true)
    == [biscuit(:reported), biscuit(:listed), biscuit(:confirmed)]
}
