// Lets peers with changing readings agree on their average, with no central server, over a network
// that may lose, repeat and reorder messages.
//
// Each peer contributes its reading as value, and one unit of weight. Peers keep handing shares of
// both to their neighbors, until value divided by weight is the same everywhere. That's the
// average.
//
// The package does no input or output: it says what to send, and folds in what arrives. This file
// has its public names. Each type's calls are in the module that it comes from.

pub module

// Messages come from the network, so a release has to prove each index and sum.
must only panic explicitly

import ./src/mass
import ./src/member
import ./src/message
import ./src/peer
import ./src/range

// One server's part in the average. It looks after its own neighbors, and is what most programs
// should use.
pub type Member = member.Member

// Bytes that a member wants sent, and who to send them to.
pub type Packet = member.Packet

// What a member or a peer can say about the average: `:settled`, `:unsettled` or `:unreliable`.
pub type Estimate = peer.Estimate

// Whether a packet was `:accepted` or `:outdated`, or else why it was refused.
pub type Receipt = peer.Receipt
pub type Refusal = member.Refusal
pub type Misaddressed = peer.Misaddressed

// A name that a member lists, which is `:silent` once it has outlasted the member's patience.
pub type Neighbor = member.Neighbor
pub type Status = member.Status
pub type Patience = member.Patience

// When an estimate is trusted, and the types of those settings.
pub type Options = peer.Options
pub type Tolerance = peer.Tolerance
pub type ShareCount = peer.ShareCount
pub type Percent = peer.Percent

// What a Member is built on. Its caller chooses who to share with, and who to write off.
pub type Peer = peer.Peer

// What one peer tells another, and the parts of that.
pub type Message = message.Message
pub type Stamp = message.Stamp
pub type Range = range.Range

// An exact amount of value and weight, and a name for either one.
pub type Mass = mass.Mass
pub type Part = mass.Part

// The rest is only for a program's own claims. src/peer_terms.stet defines these terms.

pub spec fn average_of(mass: Mass) -> F64? { peer.average_of(mass) }

pub spec fn is_within(mass: Mass, level: F64?, tolerance: F64) -> Bool {
  peer.is_within(mass, level, tolerance)
}

pub spec fn is_lost_in_rounding(share: Mass, level: F64?) -> Bool {
  peer.is_lost_in_rounding(share, level)
}

pub spec fn is_at_or_before(a: Stamp, b: Stamp) -> Bool { peer.is_at_or_before(a, b) }

pub spec fn have_distinct_names(fleet: [Peer]) -> Bool { peer.have_distinct_names(fleet) }
