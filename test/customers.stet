// Loads 100,000 customers and 500,000 updates, with a policy and without, and while forgetting.

import versions { History, Loader, Policy }
import versions/feed { Columns, Record }
import ./support/checks { check, timed }
import ./support/customer_backlog { CustomerBacklog, batch_size, customer_count }
import ./support/customer_batch { CustomerBatch }
import ./support/saved_table { SavedTable }

fn send(edit loader: Loader, take records: List<Record>) {
  for record in take records { loader.receive(record) }
}

fn load(policy: Policy) -> History {
  var loader = Loader(policy), batch = CustomerBatch.nth(0, customer_count)
  row: Columns = Map.of_pairs([("city", "first"), ("email", "first"), ("last_login", "first")])
  send(edit loader, batch.records(0, :insert, row))
  for round, name in ["last_login", "email", "last_login", "city", "last_login"] {
    var changed = Columns()
    changed[name] = "{round}"
    for first in 0..customer_count by batch_size {
      batch = batch.next(batch_size)
      send(edit loader, batch.records(first, :update, changed))
    }
  }

  loader.history
}

fn check_policy(name: Str, policy: Policy, row_count: Int, overwritten_count: Int) {
  timed(name, () => {
    history = load(policy)
    rows = history.changed_after(0)
    is_right = rows.size == row_count
      and rows.count(row => row.end is :open) == customer_count
      and rows.count(row => row.last_overwrite is not none) == overwritten_count
      and History.restore(history.position, rows) == history

    check(name, is_right)
  })
}

// Gives each customer five new cities, and saves and forgets as it goes.
fn check_forgetting() {
  backlog = CustomerBacklog { batch_count: 6000 }
  var table = SavedTable {}
  backlog.check_load(from => backlog.page(from), save: history => table.save(history))
  check("the saved rows", table.rows.size == 600_000)
  check("the open saved rows", table.rows.count((_, row) => row.end is :open) == customer_count)
}

fn main() {
  policy = Policy { columns: Map.of_pairs([("email", :overwritten), ("last_login", :ignored)]) }
  check_policy("only where they live", policy, row_count: 200_000, overwritten_count: 100_000)
  check_policy("no policy", Policy {}, row_count: 600_000, overwritten_count: 0)
  check_policy(
    "all overwritten",
    Policy { rest: :overwritten },
    row_count: 100_000,
    overwritten_count: 100_000,
  )

  timed("forgetting", check_forgetting)
}
