// Loads 100,000 customers and 500,000 updates, with a policy and without, and while forgetting.

import versions { History, Loader, Policy, Version }
import versions/feed { Columns, Commit, Event, Operation, Position }

const customer_count = 100_000
const batch_size = 100

data Mismatch { load: Text }

// Sends one batch, which makes the same change to each of `count` customers. Its id is the second
// that it's dated.
fn send(
  edit loader: Loader,
  batch: Int,
  first: Int,
  count: Size,
  operation: Operation,
  columns: Columns,
) {
  previous = loader.position()
  for offset in 0..count {
    key = "customer-{first + offset}"
    loader.receive(:event(Event {
      position: previous + offset + 1,
      batch,
      key,
      operation,
      columns,
    }))
  }

  time = Moment.from_seconds(batch)
  loader.receive(:commit(Commit {
    position: previous + count + 1,
    batch,
    previous,
    event_count: count,
    time,
  }))
}

fn load(policy: Policy) -> History {
  var loader = Loader(policy)
  row: Columns = Map.of_pairs([("city", "first"), ("email", "first"), ("last_login", "first")])
  send(edit loader, loader.position(), 0, customer_count, :insert, row)
  for round, name in ["last_login", "email", "last_login", "city", "last_login"] {
    var changed = Columns()
    changed[name] = "{round}"
    for first in 0..customer_count by batch_size {
      send(edit loader, loader.position(), first, batch_size, :update, changed)
    }
  }

  loader.history
}

fn check(name: Str, policy: Policy, row_count: Int, overwritten_count: Int) {
  started = Clock.monotonic()
  history = load(policy)
  rows = history.changed_after(0)
  is_right = rows.size == row_count
    and rows.count(row => row.end is :open) == customer_count
    and rows.count(row => row.last_overwrite is not none) == overwritten_count
    and History.restore(history.position, rows) == history

  if not is_right { fail Mismatch { load: name } }
  Console.print("{name}: {Clock.monotonic() - started}")
}

// Gives each customer five new cities, and saves and forgets after every 500 batches.
fn check_forgetting() {
  started = Clock.monotonic()
  var loader = Loader(), second = 0
  var saved_rows = Map<(Text, Position), Version>(), saved_position = 0, counts = List<Int>()
  send(edit loader, second, 0, customer_count, :insert, Map.of_pairs([("city", "first")]))
  for round in 0..5 {
    moved: Columns = Map.of_pairs([("city", "{round}")])
    for first in 0..customer_count by batch_size {
      second += 1
      send(edit loader, second, first, batch_size, :update, moved)
      if second % 500 != 0 { continue }

      for row in take loader.history.changed_after(saved_position) {
        saved_rows[(row.key, row.start.position)] = row
      }

      saved_position = loader.position()
      counts.push(loader.forget(Moment.from_seconds(second), saved_position))
    }
  }

  is_right = counts == List.filled(10, 50_000)
    and loader.history.changed_after(0).size == customer_count
    and saved_rows.size == 600_000
    and saved_rows.count((_, row) => row.end is :open) == customer_count

  if not is_right { fail Mismatch { load: "forgetting" } }
  Console.print("forgetting: {Clock.monotonic() - started}")
}

fn main() {
  policy = Policy { columns: Map.of_pairs([("email", :overwritten), ("last_login", :ignored)]) }
  check("only where they live", policy, row_count: 200_000, overwritten_count: 100_000)
  check("no policy", Policy {}, row_count: 600_000, overwritten_count: 0)
  check(
    "all overwritten",
    Policy { rest: :overwritten },
    row_count: 100_000,
    overwritten_count: 100_000,
  )

  check_forgetting()
}
