// Uses the package with unique, optional and recursive types. A release proves the package's claims
// afresh for its own types, so slow/releases.sh releases this in a project of its own.

import cores
import lockstep { Request, Step }

unique type Token { uses: Int }
type Tree = leaf(F64) | fork(List<Tree>)
data Ledger { totals: Map<Text, F64>, seen: Set<Int>, corner: [u8; 3], note: Box<Text>? }

locked port Tokens = lockstep.Runtime<Token, Token>
locked port Optionals = lockstep.Runtime<Int?, F64?>
locked port Trees = lockstep.Runtime<Tree, Ledger>
locked port Flags = lockstep.Runtime<Bool, (u8, Bool)>

// Runs one task, which waits for a child that asks for two locks and drops one. Returns the number
// of locks that are left.
fn run<T: Owned, V: Owned>(
  runtime: port lockstep.Runtime<T, V>,
  state: pure fn() -> T,
  value: pure fn() -> V,
) -> Int {
  cores.each(
    2,
    _ => lockstep.work(
      runtime,
      _ => value(),
      (given, step) => {
        if step.holds(1) { step.drop(1) }
        if step.number > 1 { return step.end_with(given) }
        step.spawn(Request { state: state(), locks: [1, 2] })
        Request { state: given, waits: true }
      },
    ),
  )

  runtime.take_outcome_and_results().0.values.size
}

fn main() {
  tokens = with Tokens = lockstep.new<Token, Token>([Request { state: Token { uses: 1 } }], 2) {
    run(Tokens, () => Token { uses: 2 }, () => Token { uses: 3 })
  }

  optionals = with Optionals = lockstep.new<Int?, F64?>([Request { state: none }], 2) {
    run(Optionals, () => some(1), () => some(0.5))
  }

  trees = with Trees = lockstep.new<Tree, Ledger>([Request { state: :leaf(1.0) }], 2) {
    run(
      Trees,
      () => Tree.fork([]),
      () => Ledger { totals: Map(), seen: Set(), corner: [0; 3], note: none },
    )
  }

  flags = with Flags = lockstep.new<Bool, (u8, Bool)>([Request { state: true }], 2) {
    run(Flags, () => false, () => (u8(0), true))
  }

  Console.print("{tokens} {optionals} {trees} {flags}")
}
