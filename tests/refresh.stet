// README.md's scheduled loader, which refresh.tests runs.

import versions { History, Loader, Policy, Version }
import versions/feed { Feed, Position }

// A new email is written in place, logins are left out, and any other change makes a version.
const policy = Policy { columns: Map.of_pairs([("email", :overwritten), ("last_login", :ignored)]) }

// Takes your table as it was saved, and returns the rows to write and the position to save with
// them. For a new table, pass 0 and no rows.
fn refresh(saved_position: Position, saved_rows: [Version]) -> (List<Version>, Position) {
  var loader = Loader.resume(History.restore(saved_position, saved_rows), policy)
  match loader.catch_up(from => Feed.read("log.example.com", from)) {
    :caught_up | :more_to_read => {}  // Only a call with a limit says that there's more.
    :stalled => Log.line("the feed stopped early, so the rest waits for the next run")
    :behind => Log.line("the log is behind the table: it lags, was reset, or is the wrong one")
  }

  (loader.history.changed_after(saved_position), loader.position())
}
