import bytes { Bytes }
import thinknode { Activity, Algorithm, BadAddress, BatchActivity, Letter, Node, Outcome, Run }
import thinknode/graphs { Graph }
import thinknode/hops
import thinknode/totals { Summable }
import ./algorithms { finished_highest, finished_two_phases, start_highest }
import ./old_saves

// README.md's first run has finished, and lists records with these steps.
fn expect_lists(run: Run<Int, Int>, steps: [Int], dropped: Int) {
  report = run.report()
  expect run.rounds().map(round => round.activity.steps) == steps and report.rounds == run.rounds()
  expect run.rounds_dropped() == dropped and report.rounds_dropped == dropped
  expect report.activity() == Activity { steps: 7, messages_sent: 3, messages_delivered: 3 }
  expect report.states == [9, 9, 9, 3] and run.finish() == report
}

test "a run keeps its latest records, and still sums every round" {
  var run = finished_highest()
  expect_lists(run, [4, 2, 1], dropped: 0)
  run.keep_rounds(2)
  expect_lists(run, [2, 1], dropped: 1)

  saved = run.save()
  run.keep_rounds(each(2, 5))
  expect run.save() == saved

  run.keep_rounds(1)
  expect_lists(run, [1], dropped: 2)
  run.keep_rounds(0)
  expect_lists(run, [], dropped: 3)
}

test "a run that has dropped records is saved and loaded, and records later rounds as usual" {
  var run = start_highest("highest 1")
  run.advance(2)
  run.keep_rounds(1)
  run = Run.load(run.save(), run.algorithm)
  run.play_on()
  expect_lists(run, [2, 1], dropped: 1)
}

test "an earlier report keeps its records, and the batches' counts stay" {
  var run = finished_highest()
  run.change([:add_edge(2, 3, ()), :add_node(5), :add_edge(3, 4, ()), :wake(2)])
  run.play_on()
  earlier = run.report()
  run.keep_rounds(2)
  later = run.report()

  expect earlier.rounds.size == 6 and earlier.rounds_dropped == 0
  expect later.rounds.map(round => round.activity.steps) == [1, 1] and later.rounds_dropped == 4
  for report in [earlier, later] {
    expect report.activity().steps == 11 and report.activity().messages_sent == 5
    expect report.batch_activity == BatchActivity { nodes_added: 1, edges_added: 2 }
  }
}

test "a record that's kept has its total" {
  var job = finished_two_phases()
  job.keep_rounds(1)
  expect job.rounds() is [round] and round.activity.steps == 4 and round.total == 30
  expect job.rounds_dropped() == 3 and job.report().activity().steps == 11
}

test "an old save has dropped nothing, and can drop its records" {
  var run = Run.load(old_saves.pre_drop_hops_save, hops.algorithm<()>())
  expect run.rounds().size == 5 and run.rounds_dropped() == 0

  run.keep_rounds(2)
  run.play_on()
  expect run.states() == [0, 1, 2, 3, 4, 5]
  expect run.rounds().size == 3 and run.rounds_dropped() == 3
  expect run.report().activity().steps == 11
}

// A state is what its node's last step saw. Round 0 has a total, and round 3 fails.
fn note_round(node: Node<Text, (), Int>, _inbox: [Int]) -> Outcome<Text, Int, (), Int> {
  Outcome {
    state: "round {node.round}, total {node.total else -1}, woken {node.was_woken}",
    messages: if node.round == 3 { [Letter { to: 9, message: 0 }] } else { [] },
    contribution: if node.round == 0 { 5 } else { none },
    stays_awake: true,
  }
}

test "with no record left, a round has its number and the last total, and isn't taken for round 0" {
  algorithm = Algorithm { step: note_round, name: "notes 1" }
  var run = Run.new(Graph<()>.new(1), algorithm, _ => "")
  for seen in [
    "round 0, total -1, woken true",
    "round 1, total 5, woken false",
    "round 2, total -1, woken false",
  ] {
    run.keep_rounds(0)
    run.advance()
    expect run.states() == [seen]
    run.keep_rounds(0)
    run = Run.load(run.save(), algorithm)
  }

  expect run.advance() fails BadAddress { round: 3, from: 0, to: 9 }
}

data Pile is Bytes { items: List<Int> }

Pile is Summable {
  fn add(edit self, other: Pile) { @items.extend(other.items) }
}

fn pile_up_once(node: Node<Int, (), Pile>, _inbox: [Int]) -> Outcome<Int, Int, (), Pile> {
  if node.round > 0 { return Outcome { state: 0 } }
  Outcome { state: 0, contribution: Pile { items: List.filled(10_000, 1) }, stays_awake: true }
}

test "a dropped total is only held until the next round has seen it" {
  var run = Run.new(Graph<()>.new(1), Algorithm { step: pile_up_once, name: "piles 1" }, _ => 0)
  var trimmed_later = copy run
  run.advance()
  run.keep_rounds(0)
  expect run.save().size > 10_000
  run.advance()
  expect run.save().size < 1000

  trimmed_later.advance(2)
  trimmed_later.keep_rounds(1)
  expect trimmed_later.save() == run.save()
}
