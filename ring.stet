// A ring of peers that each own an arc of keys.
//
// A Peer does no input or output. Its user passes it requests, and acts on the events that it gives
// back.

pub module

import ./arc as arcs

pub type Key = arcs.Key
pub type Arc = arcs.Arc
