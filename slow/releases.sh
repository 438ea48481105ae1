#!/bin/sh
# Releases the doll's house, and programs that use the package. Each of those is in a new project,
# with only the grant that README.md names. Run it from the project's top.
set -e
package=$PWD
folder=$(mktemp -d)
trap 'rm -rf "$folder"' EXIT

stet release --no-tests -o "$folder/house/"
for workers in 1 4; do
  "$folder/house/dollhouse" --workers $workers --out "$folder/$workers.png" |
    grep -x "lighting f9ac4661f20e1ecf0965e99d1d1093d77a8883b24250d2f0b0f8a2325dfcff6e"
done

cmp "$folder/1.png" "$folder/4.png"

# Releases the program that's on standard input, and checks that it prints this.
check_release() {
  cd "$(mktemp -d "$folder/XXXXXX")"
  mkdir src
  cat > src/main.stet
  head -n 1 "$package/package.stet" > package.stet

  # 3 means that the package was added, and needs a grant.
  status=0
  stet add "$package" local/lockstep > /dev/null 2>&1 || status=$?
  test $status -eq 3
  echo "  may use tasks" >> package.stet

  # A release searches for longer than this does. So this fails first, while a proof still has some
  # room to spare for types that aren't tried here. A user's machine has no searches in its cache.
  stet prove --fresh
  stet release
  test "$(out/main)" = "$1"
}

readme_example() {
  awk -v wanted="$1" '/^```/ { inside = $0 == "```stet" && ++seen == wanted; next } inside' \
    "$package/README.md"
}

readme_example 1 | check_release "hare at 10. tortoise at 30. "
readme_example 2 | check_release 34359869440
readme_example 3 | check_release "1 lock, with 500000500000"

# Each release proves the package's claims afresh, for its own types.
check_release "1 1 1 1" <<'END'
import cores
import local/lockstep { Request, Step }

unique type Token { uses: Int }
type Tree = leaf(F64) | fork(List<Tree>)
data Ledger { totals: Map<Text, F64>, seen: Set<Int>, corner: [u8; 3], note: Box<Text>? }

locked port Tokens = lockstep.Runtime<Token, Token>
locked port Optionals = lockstep.Runtime<Int?, F64?>
locked port Trees = lockstep.Runtime<Tree, Ledger>
locked port Flags = lockstep.Runtime<Bool, (u8, Bool)>

// Runs one task, which waits for a child that asks for two locks and drops one. Returns the number
// of locks that are left.
fn run<T: Owned, V: Owned>(
  runtime: port lockstep.Runtime<T, V>,
  state: pure fn() -> T,
  value: pure fn() -> V,
) -> Int {
  cores.each(
    2,
    _ => lockstep.work(
      runtime,
      _ => value(),
      (given, step) => {
        if step.holds(1) { step.drop(1) }
        if step.number > 1 { return step.end_with(given) }
        step.spawn(Request { state: state(), locks: [1, 2] })
        Request { state: given, waits: true }
      },
    ),
  )

  runtime.take_outcome_and_results().0.values.size
}

fn main() {
  tokens = with Tokens = lockstep.new<Token, Token>([Request { state: Token { uses: 1 } }], 2) {
    run(Tokens, () => Token { uses: 2 }, () => Token { uses: 3 })
  }

  optionals = with Optionals = lockstep.new<Int?, F64?>([Request { state: none }], 2) {
    run(Optionals, () => some(1), () => some(0.5))
  }

  trees = with Trees = lockstep.new<Tree, Ledger>([Request { state: :leaf(1.0) }], 2) {
    run(
      Trees,
      () => Tree.fork([]),
      () => Ledger { totals: Map(), seen: Set(), corner: [0; 3], note: none },
    )
  }

  flags = with Flags = lockstep.new<Bool, (u8, Bool)>([Request { state: true }], 2) {
    run(Flags, () => false, () => (u8(0), true))
  }

  Console.print("{tokens} {optionals} {trees} {flags}")
}
END
