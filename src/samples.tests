// Short ways for tests to write the protocol's values, and to play a scenario.
import ./protocol { Ballot, NodeId, Proposal }
import ./scenario { Scenario }
import ./simulator { Simulation }

pub fn ballot(round: Int, proposer: NodeId) -> Ballot { Ballot { round, proposer } }

pub fn proposal(round: Int, proposer: NodeId, cab: Str) -> Proposal {
  Proposal { ballot: ballot(round, proposer), cab }
}

pub fn run(scenario: Scenario, seed: Int) -> Simulation {
  var simulation = Simulation(scenario, seed)
  while simulation.advance() {}
  simulation
}
