// This file is only here for its proofs, and the package's users can't import it.
//
// A proof covers only the step functions and combiners that the package itself stores. So this adds
// a pair that look up their answers in tables. A proof has to hold for every table, and a table can
// give any answer to any node, round, state and inbox.
import ./graphs { Graph }
import ./thinknode { Algorithm, Node, Outcome, Run }

pub type AnyRun = Run<Int, Int, Int, Int>
pub type AnyOutcome = Outcome<Int, Int, Int, Int>
pub data Situation { id: Int, round: Int, state: Int, inbox: List<Int> }

fn step_from_table(
  node: Node<Int, Int, Int>,
  inbox: [Int],
  outcomes: Map<Situation, AnyOutcome>,
) -> AnyOutcome {
  situation = Situation { id: node.id, round: node.round, state: node.state, inbox }
  outcomes.get(situation) else Outcome { state: node.state }
}

fn combine_from_table(earlier: Int, later: Int, combinations: Map<(Int, Int), Int>) -> Int {
  combinations.get((earlier, later)) else earlier
}

pub fn start_from_tables(
  take graph: Graph<Int>,
  take outcomes: Map<Situation, AnyOutcome>,
  take combinations: Map<(Int, Int), Int>,
) -> AnyRun {
  algorithm = Algorithm {
    step: step_from_table(_, _, outcomes),
    combine: combine_from_table(_, _, combinations),
  }

  Run.new(graph, algorithm, node => node)
}

// Wherever a run is paused, and however often, it ends with the same report.
pub fn pausing_changes_nothing(run: AnyRun, stretches: [Size]) -> Bool fails thinknode.BadAddress {
  claim if succeeds { result }

  var paused = copy run
  spec var played = 0
  for stretch in stretches {
    invariant played >= 0 and identical(run.after(played), some(paused))

    paused.advance(stretch)
    proof run.rounds_add_up(played, stretch)
    spec played += stretch
  }

  spec rounds_before = paused.rounds().size
  report = paused.finish()
  expected = run.finish()
  proof {
    rest = report.rounds.size - rounds_before
    whole = expected.rounds.size - run.rounds().size
    run.rounds_add_up(played, rest)
    run.stays_finished(played + rest, whole)
    run.stays_finished(whole, played + rest)
  }

  report == expected
}
