import system { FakeLog, FakeStdout }
import ../tests/support/readme { has_readme_example }

const source: [u8] = embed "first.stet"

test "the program is README.md's first example" { expect has_readme_example(source, "fn main()") }

test "it prints just what README.md shows" {
  var stdout = FakeStdout.new()
  code = with Console = edit stdout, Log = FakeLog.new() { main() }
  printed = stdout.out.utf8_lossy()
  expect code == 0 and printed.starts_with("caught_up") and has_readme_example(printed, printed)
}
