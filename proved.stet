// This file is only here for its proofs, and the package's users can't import it.
//
// A proof covers only the step functions, combiners and totals that the package itself uses. So
// this adds some that look up their answers in tables. A proof has to hold for every table, and a
// table can give any answer to anything that a step is shown.
import ./graphs { Edge, Graph }
import ./thinknode { Algorithm, Node, Outcome, Run }
import ./totals { Summable }

pub type AnyRun = Run<Int, Int, Int, AnyTotal>
pub type AnyOutcome = Outcome<Int, Int, Int, AnyTotal>

// The answers of some function of two Ints.
pub type Operation = Map<(Int, Int), Int>

fn operate(earlier: Int, later: Int, operation: Operation) -> Int {
  operation.get((earlier, later)) else earlier
}

// With a plain Int as the total, a proof wouldn't notice contributions being added out of order.
pub data AnyTotal { value: Int, addition: Operation }

pub AnyTotal is Summable {
  fn plus(self, other: AnyTotal) -> AnyTotal {
    AnyTotal { ..self, value: operate(@value, other.value, @addition) }
  }
}

// All that a step is shown.
pub data Situation {
  id: Int,
  state: Int,
  edges: List<Edge<Int>>,
  round: Int,
  node_count: Int,
  total: Int?,
  inbox: List<Int>,
}

fn step_from_table(
  node: Node<Int, Int, AnyTotal>,
  inbox: [Int],
  outcomes: Map<Situation, AnyOutcome>,
) -> AnyOutcome {
  // This names every field, so that one that's added to Node has to be added here too.
  Node { id, state, edges, round, node_count, total } = node
  situation = Situation { id, state, edges, round, node_count, total: total?.value, inbox }
  outcomes.get(situation) else Outcome { state }
}

pub fn start_from_tables(
  take graph: Graph<Int>,
  states: Map<Int, Int>,
  take outcomes: Map<Situation, AnyOutcome>,
  take combination: Operation?,
) -> AnyRun {
  algorithm = Algorithm {
    step: step_from_table(_, _, outcomes),
    combine: if combination is some(operation) { operate(_, _, operation) } else { none },
  }

  Run.new(graph, algorithm, node => states.get(node) else 0)
}

// Wherever a run is paused, and however often, it ends with the same report.
pub fn pausing_changes_nothing(run: AnyRun, stretches: [Size]) -> Bool fails thinknode.BadAddress {
  claim if succeeds { result }

  var paused = copy run
  spec var played = 0
  for stretch in stretches {
    invariant played >= 0 and identical(run.after(played), some(paused))

    paused.advance(stretch)
    proof run.rounds_add_up(played, stretch)
    spec played += stretch
  }

  spec rounds_before = paused.rounds().size
  report = paused.finish()
  expected = run.finish()
  proof {
    rest = report.rounds.size - rounds_before
    whole = expected.rounds.size - run.rounds().size
    run.rounds_add_up(played, rest)
    run.stays_finished(played + rest, whole)
    run.stays_finished(whole, played + rest)
  }

  report == expected
}
