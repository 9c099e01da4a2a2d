// Worked examples of newcomers that are refused, or have to wait. Peers are named by their
// identifiers.

import ring { Arc, Key }
import ./scenes {
  act, carry_the_rest, carry_until, carry_without_data, eight, hold_back, host_of, knock,
  knock_at_each_other, refreshed, statuses_of,
}

test "a leaver's identifier is taken until it releases its arc, and free once it's cleared" {
  var network = refreshed(eight)
  act(edit network, 40, :leave)
  reserve = hold_back(edit network)
  knock(edit network, 40, contact: 40)
  carry_the_rest(edit network)
  expect statuses_of(network, 40) == [:member, :refused(:duplicate_id)]

  network.wire.push(reserve)
  carry_without_data(edit network)
  knock(edit network, 40, contact: 40)
  carry_without_data(edit network)
  expect statuses_of(network, 40) == [:member, :refused(:duplicate_id), :joining]

  carry_until(edit network, it => host_of(it, 50).released is not none)
  expect statuses_of(network, 40) == [:cleared, :refused(:duplicate_id), :joining]
  released = host_of(network, 50).released

  network.settle()
  expect statuses_of(network, 40) == [:cleared, :refused(:duplicate_id), :member]
  expect released == (Arc { after: 30, through: 40 }, host_of(network, 40).peer.me)
}

test "a newcomer is refused if its contact has been cleared, or is a newcomer too" {
  var network = refreshed(eight)
  act(edit network, 40, :leave)
  network.settle()

  knock(edit network, 45, contact: 40)
  knock_at_each_other(edit network, 1, 2)
  carry_without_data(edit network)
  for id in [Key(45), 1, 2] {
    expect statuses_of(network, id) == [:refused(:contact_not_in_ring)]
  }

  expect network.hosts.all(host => host.released is none)
  network.check_at_rest()
}
