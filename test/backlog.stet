// Loads a backlog of 5 million changes to 100,000 customers, and forgets as it goes.

import ./support/checks { timed }
import ./support/customer_backlog { CustomerBacklog }

fn main() {
  backlog = CustomerBacklog { batch_count: 50_000 }

  // No table is kept, so that the script's peak memory is the loader's.
  timed("backlog", () => backlog.check_load(from => backlog.page(from), save: _ => {}))
}
