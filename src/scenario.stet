// What a simulation is asked to do.
import ./cluster { Skew }
import ./records { NodeId, Policy, Relisting }
import ./times { Span }

// A node's id is the position of its name. No two posts are for the same animal's name.
pub data Scenario { policy: Policy, names: List<Text>, steps: List<Step> }

pub type Step =
  | act(at: NodeId, Action)
  | link(NodeId, NodeId, delay: Span)
  | cut(NodeId, NodeId)
  | clock(at: NodeId, Skew)
  | crash(NodeId)
  | restart(NodeId)
  | replay(to: NodeId, animal: Text, Replayed)
  | wait(Span)
  | show

// What a node's operator can ask of it.
pub type Action =
  | post(animal: Text, lifetime: Span)
  | renew(animal: Text, lifetime: Span)
  | relist(animal: Text, lifetime: Span, Relisting)
  | adopt(animal: Text)
  | drop(animal: Text)

pub type Replayed = everything | listings | withdrawals
