// Loads 100,000 customers and 500,000 updates, with a policy and without, and while forgetting.

import versions { History, Loader, Policy }
import versions/feed { Columns, Record }
import ./support/checks { check, timed }
import ./support/customer_batch { CustomerBatch }
import ./support/saved_table { SavedTable }

const customer_count = 100_000
const batch_size = 100

fn send(edit loader: Loader, take records: List<Record>) {
  for record in take records { loader.receive(record) }
}

fn load(policy: Policy) -> History {
  var loader = Loader(policy), batch = CustomerBatch.nth(0, customer_count)
  row: Columns = Map.of_pairs([("city", "first"), ("email", "first"), ("last_login", "first")])
  send(edit loader, batch.records(0, :insert, row))
  for round, name in ["last_login", "email", "last_login", "city", "last_login"] {
    var changed = Columns()
    changed[name] = "{round}"
    for first in 0..customer_count by batch_size {
      batch = batch.next(batch_size)
      send(edit loader, batch.records(first, :update, changed))
    }
  }

  loader.history
}

fn check_policy(name: Str, policy: Policy, row_count: Int, overwritten_count: Int) {
  timed(name, () => {
    history = load(policy)
    rows = history.changed_after(0)
    is_right = rows.size == row_count
      and rows.count(row => row.end is :open) == customer_count
      and rows.count(row => row.last_overwrite is not none) == overwritten_count
      and History.restore(history.position, rows) == history

    check(name, is_right)
  })
}

// Gives each customer five new cities, and saves and forgets after every 500 batches.
fn check_forgetting() {
  var loader = Loader(), batch = CustomerBatch.nth(0, customer_count)
  var table = SavedTable {}, counts = List<Int>()
  send(edit loader, batch.records(0, :insert, Map.of_pairs([("city", "first")])))
  for round in 0..5 {
    moved: Columns = Map.of_pairs([("city", "{round}")])
    for first in 0..customer_count by batch_size {
      batch = batch.next(batch_size)
      send(edit loader, batch.records(first, :update, moved))
      if batch.id % 500 != 1 { continue }

      table.save(loader.history)
      counts.push(loader.forget(batch.time, table.position))
    }
  }

  is_right = counts == List.filled(10, 50_000)
    and loader.history.changed_after(0).size == customer_count
    and table.rows.size == 600_000
    and table.rows.count((_, row) => row.end is :open) == customer_count

  check("forgetting", is_right)
}

fn main() {
  policy = Policy { columns: Map.of_pairs([("email", :overwritten), ("last_login", :ignored)]) }
  check_policy("only where they live", policy, row_count: 200_000, overwritten_count: 100_000)
  check_policy("no policy", Policy {}, row_count: 600_000, overwritten_count: 0)
  check_policy(
    "all overwritten",
    Policy { rest: :overwritten },
    row_count: 100_000,
    overwritten_count: 100_000,
  )

  timed("forgetting", check_forgetting)
}
