// What it takes for an estimate to be settled.

import ../../gossip { Mass, Options, Peer, is_within }
import ./peer_calls { PeerCall }
import ./network { Network }

// Whatever has happened to a peer, it's only settled if it has heard more than `settle_after`
// shares that count since it last made or learned of a write-off, and the latest `settle_after` of
// those are all within the tolerance of one level, as its own average is. `opinion_in` says which
// shares count.
pub fn settles_only_on_agreement(
  name: Str,
  run: Int,
  first_reading: Int,
  options: Options,
  calls: [PeerCall],
) -> ProofOnly<Bool> {
  claim result

  var peer = Peer(name, run, first_reading, options)
  spec var heard: [Mass] = []
  for call in calls {
    invariant if peer.level() is none {
      peer.agreements() == 0
    } else {
      peer.agreements() < heard.size
    }

    invariant latest_agree(heard, peer.agreements(), peer.level(), options.tolerance)

    match call {
      :read(reading) => peer.set_reading(reading)
      :share_with(neighbor) => _ = peer.share_with(neighbor)
      :share_among(neighbors) => _ = peer.share_among(neighbors)
      :greet(neighbors) => _ = peer.greet(neighbors)
      :receive(message) => {
        spec opinion = peer.opinion_in(message)
        spec starts_again = peer.learns_of_write_off(message)
        _ = peer.receive(message) catch _ { continue }
        spec heard = if starts_again {
          []
        } else if opinion is some(share) {
          heard + [share]
        } else {
          heard
        }
      }
      :write_off(neighbor) => {
        spec heard = if peer.has_written_off(neighbor) { heard } else { [] }
        peer.write_off(neighbor)
      }
      :unsettle => {
        spec heard = []
        peer.unsettle()
      }
    }
  }

  estimate = peer.estimate()
  proof_only(
    if estimate is :settled(_) {
      heard.size > options.settle_after
        and latest_agree(heard, options.settle_after, peer.level(), options.tolerance)
        and is_within(peer.held, peer.level(), options.tolerance)
    }
  )
}

spec fn latest_agree(shares: [Mass], count: Int, level: F64?, tolerance: F64) -> Bool {
  every at, share in shares {
    if at >= shares.size - count { is_within(share, level, tolerance) }
  }
}

// After any history, a settled figure is at most the tolerance below some reading that the fleet
// has had, and at most the tolerance above some such reading.
pub proof fn settles_only_within_range(network: Network, who: Size) {
  require who < network.peers.size

  spec peer = network.peers[who]

  claim if peer.estimate() is :settled(figure) {
    (any low in network.readings { F64(low) - figure <= peer.tolerance() })
      and any high in network.readings { figure - F64(high) <= peer.tolerance() }
  }
}
