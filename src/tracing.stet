// Describes a run message by message.
import ./protocol { Ballot, Message }
import ./report { timestamp }
import ./simulator { Fate, Note, Simulation }

// A line for each thing that happened in the run's latest step.
pub fn latest_lines(run: Simulation) -> Text {
  run.notes.filter_map(note => "{timestamp(run.now)}  {try note_text(note, run)}\n").join("")
}

fn note_text(note: Note, run: Simulation) -> Text? {
  names = run.scenario.nodes
  match note {
    :played(event) => event.text
    :carried(ride, _, packet, to, fate) => {
      route = "{names[packet.from]} -> {names[to]}"
      "  {run.rides.key_at(ride)}: {route} {message_text(packet.message, names)}{remark(fate)}"
    }
    :retried(ride, node) => "  {run.rides.key_at(ride)}: {names[node]} retries"
    :idled(_, _) => none
    :learned(ride, node, cab) => "  {run.rides.key_at(ride)}: {names[node]} confirms {cab}"
  }
}

table remark(fate: Fate) -> Str {
  :delivered     => ""
  :lost          => " (lost)"
  :cut_off       => " (lost to the split)"
  :receiver_down => " (lost, as the node is down)"
}

fn message_text(message: Message, names: [Text]) -> Text {
  match message {
    :prepare(ballot, _) => "prepare {ballot_text(ballot, names)}"
    :promise(ballot, none) => "promise {ballot_text(ballot, names)}"
    :promise(ballot, some(accepted)) => {
      earlier = "{ballot_text(accepted.ballot, names)} {accepted.cab}"
      "promise {ballot_text(ballot, names)}, having accepted {earlier}"
    }
    :accept(proposal) => "accept {ballot_text(proposal.ballot, names)} {proposal.cab}"
    :accepted(proposal) => "accepted {ballot_text(proposal.ballot, names)} {proposal.cab}"
    :refused(promised) => "refused, having promised {ballot_text(promised, names)}"
    :confirmed(cab) => "confirmed {cab}"
    :inquire => "inquire"
  }
}

fn ballot_text(ballot: Ballot, names: [Text]) -> Text { "{ballot.round}.{names[ballot.proposer]}" }
