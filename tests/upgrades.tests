// One account type at three versions, as three releases of a program would declare it.
import bytes { Anywhere, Bytes }
import thinknode { Algorithm, Checkpoint, Node, Outcome, Run }
import thinknode/graphs { Graph }
import thinknode/totals { Summable }
import ./old_saves

data Dollars is Bytes { balance: u16 }
data Cents { balance: u32 }
data Mills { balance: Int }

Cents is Bytes {
  version = 2
  fn upgrade(take old: Dollars) -> Cents { Cents { balance: u32(old.balance) * 100 } }
}

Mills is Bytes {
  version = 3
  fn upgrade(take old: Cents) -> Mills { Mills { balance: Int(old.balance) * 10 } }
}

Dollars is Summable {
  fn add(edit self, other: Dollars) { @balance += other.balance }
}

Cents is Summable {
  fn add(edit self, other: Cents) { @balance += other.balance }
}

Mills is Summable {
  fn add(edit self, other: Mills) { @balance += other.balance }
}

type Accounts<Account: Summable> = Run<Account, Account, Account, Account>

// In round 0, a node sends its state along its edges and contributes it. Later it keeps the total.
fn share<Account: Summable>(
  node: Node<Account, Account, Account>,
  _inbox: [Account],
) -> Outcome<Account, Account, Account, Account> {
  if node.round > 0 { return Outcome { state: node.total else node.state } }
  Outcome { state: node.state, messages: node.to_neighbors(node.state), contribution: node.state }
}

fn accounts<Account: Summable>() -> Algorithm<Account, Account, Account, Account> {
  Algorithm { step: share, name: "accounts" }
}

fn load<Account: Summable + Bytes<Anywhere>>(saved: [u8]) -> Accounts<Account> {
  Run.load(saved, accounts<Account>())
}

fn resume<Account: Summable + Bytes<Anywhere>>(saved: [u8]) -> Accounts<Account> {
  checkpoint = bytes.try_decode<Checkpoint<Account, Account, Account, Account>>(saved)
    else panic("the checkpoint was refused")

  Run.resume(checkpoint, accounts<Account>())
}

fn two_accounts() -> Accounts<Dollars> {
  Run.new(Graph<Dollars>.new(2), accounts<Dollars>(), node => Dollars { balance: u16(3 + node) })
}

test "accounts that were saved in dollars are loaded in cents, and aren't converted again" {
  run = each(
    load<Cents>(two_accounts().save()),
    resume<Cents>(bytes.encode(two_accounts().checkpoint)),
    load<Cents>(old_saves.pre_version_dollars_save),
    resume<Cents>(old_saves.pre_version_dollars_checkpoint),
  )

  expect run.states().map(account => account.balance) == [300, 400]
  expect load<Cents>(run.save()).states() == run.states()
  expect resume<Cents>(bytes.encode(run.checkpoint)).states() == run.states()
}

test "a new run in cents is loaded as it was" {
  run = Run.new(Graph<Cents>.new(2), accounts<Cents>(), node => Cents { balance: u32(3 + node) })
  expect load<Cents>(run.save()).states().map(account => account.balance) == [3, 4]
}

fn busy_accounts() -> Accounts<Dollars> {
  var run = two_accounts()
  run.change([:add_edge(0, 1, Dollars { balance: 5 })])
  run.advance()
  run.change([:send(0, Dollars { balance: 2 })])
  run.keep_rounds(0)
  run
}

test "weights, messages and the last total are upgraded too" {
  var run = load<Cents>(busy_accounts().save())
  expect run.states().map(account => account.balance) == [300, 400]
  expect run.graph().edges_from(0)[0].weight.balance == 500
  expect run.inbox(0) == [Cents { balance: 200 }] and run.inbox(1) == [Cents { balance: 300 }]
  run.advance()
  expect run.states().map(account => account.balance) == [700, 700]
}

test "a third version loads a save of either earlier one" {
  in_dollars = busy_accounts().save()
  saved = each(in_dollars, load<Cents>(in_dollars).save())
  expect load<Mills>(saved).states().map(account => account.balance) == [3000, 4000]
}

data Ledger<Account: Summable> { checkpoint: Checkpoint<Account, Account, Account, Account> }

Ledger<Account: Bytes<For>> is Bytes { is_saved = true }

test "a checkpoint is upgraded inside a user's record that's marked as saved" {
  saved = bytes.encode(Ledger { checkpoint: two_accounts().checkpoint })
  run = Run.resume((try bytes.try_decode<Ledger<Cents>>(saved)).checkpoint, accounts<Cents>())
  expect run.states().map(account => account.balance) == [300, 400]
}

test "a save of a later version is refused" {
  expect load<Dollars>(load<Cents>(two_accounts().save()).save()) fails :other_types
}

type NodeId = Int where 0 <= it < 3

type Event =
  | round
  | keep_rounds(NodeId)
  | add_edge(NodeId, NodeId, u8)
  | set_state(NodeId, u8)
  | send(NodeId, u8)
  | wake_all

// A node keeps its latest message, and always passes its state on and contributes it.
fn circulate<Account: Summable>(
  node: Node<Account, Account, Account>,
  inbox: [Account],
) -> Outcome<Account, Account, Account, Account> {
  state = inbox.last() else node.state
  Outcome { state, messages: node.to_neighbors(state), contribution: state }
}

fn circulation<Account: Summable>() -> Algorithm<Account, Account, Account, Account> {
  Algorithm { step: circulate, name: "circulation" }
}

fn play<Account: Summable>(edit run: Accounts<Account>, events: [Event], worth: fn(u8) -> Account) {
  for event in events {
    match event {
      :round => run.advance()
      :keep_rounds(count) => run.keep_rounds(count)
      :add_edge(from, to, amount) => run.change([:add_edge(from, to, worth(amount))])
      :set_state(node, amount) => run.change([:set_state(node, worth(amount))])
      :send(node, amount) => run.change([:send(node, worth(amount))])
      :wake_all => run.change([:wake_all])
    }
  }
}

type Route = save | bare_checkpoint

fn Route.carry<Old: Summable + Bytes<Anywhere>, New: Summable + Bytes<Anywhere>>(
  self,
  run: Accounts<Old>,
) -> Accounts<New> {
  match self {
    :save => Run.load(run.save(), circulation<New>())
    :bare_checkpoint =>
      Run.resume(resume<New>(bytes.encode(run.checkpoint)).checkpoint, circulation<New>())
  }
}

test "a run that goes through three releases ends as one that was in the last all along" (
  first: List<Event>,
  second: List<Event>?,
  third: List<Event>,
  routes: [Route; 4],
) {
  var expected = Run.new(Graph<Mills>.new(3), circulation<Mills>(), _ => Mills { balance: 1000 })
  var dollars = Run.new(Graph<Dollars>.new(3), circulation<Dollars>(), _ => Dollars { balance: 1 })
  play(edit expected, first, amount => Mills { balance: 1000 * Int(amount) })
  play(edit dollars, first, amount => Dollars { balance: amount })

  // The second release may be skipped.
  var mills = routes[0].carry<Dollars, Mills>(dollars)
  if second is some(events) {
    var cents = routes[0].carry<Dollars, Cents>(dollars)
    play(edit expected, events, amount => Mills { balance: 10 * Int(amount) })
    play(edit cents, events, amount => Cents { balance: amount })
    mills = routes[2].carry<Cents, Mills>(routes[1].carry<Cents, Cents>(cents))
  }

  play(edit expected, third, amount => Mills { balance: amount })
  play(edit mills, third, amount => Mills { balance: amount })
  mills = routes[3].carry<Mills, Mills>(mills)
  expect mills.report() == expected.report()
  expect bytes.encode(mills.checkpoint) == bytes.encode(expected.checkpoint)
}
