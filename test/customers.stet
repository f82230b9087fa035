// Loads 100,000 customers and 500,000 updates, with a policy and without.

import versions { History, Loader, Policy }
import versions/feed { Columns, Commit, Event, Operation }

const customer_count = 100_000
const batch_size = 100

data Mismatch { load: Text }

// Sends one batch, which makes the same change to each of `count` customers.
fn send(edit loader: Loader, first: Int, count: Size, operation: Operation, columns: Columns) {
  previous = loader.position()
  batch = previous
  for offset in 0..count {
    key = "customer-{first + offset}"
    loader.receive(:event(Event {
      position: previous + offset + 1,
      batch,
      key,
      operation,
      columns,
    }))
  }

  time = Moment.from_seconds(batch)
  loader.receive(:commit(Commit {
    position: previous + count + 1,
    batch,
    previous,
    event_count: count,
    time,
  }))
}

fn load(policy: Policy) -> History {
  var loader = Loader(policy)
  row: Columns = Map.of_pairs([("city", "first"), ("email", "first"), ("last_login", "first")])
  send(edit loader, 0, customer_count, :insert, row)
  for round, name in ["last_login", "email", "last_login", "city", "last_login"] {
    var changed = Columns()
    changed[name] = "{round}"
    for first in 0..customer_count by batch_size {
      send(edit loader, first, batch_size, :update, changed)
    }
  }

  loader.history
}

fn check(name: Str, policy: Policy, row_count: Int, overwritten_count: Int) {
  started = Clock.monotonic()
  history = load(policy)
  rows = history.changed_after(0)
  is_right = rows.size == row_count
    and rows.count(row => row.end is :open) == customer_count
    and rows.count(row => row.last_overwrite is not none) == overwritten_count
    and History.restore(history.position, rows) == history

  if not is_right { fail Mismatch { load: name } }
  Console.print("{name}: {Clock.monotonic() - started}")
}

fn main() {
  policy = Policy { columns: Map.of_pairs([("email", :overwritten), ("last_login", :ignored)]) }
  check("only where they live", policy, row_count: 200_000, overwritten_count: 100_000)
  check("no policy", Policy {}, row_count: 600_000, overwritten_count: 0)
  check(
    "all overwritten",
    Policy { rest: :overwritten },
    row_count: 100_000,
    overwritten_count: 100_000,
  )
}
