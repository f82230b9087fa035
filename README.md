# versions
This Stet package keeps a history table up to date from a change-capture feed. In such a table, each customer or product has dated versions, and the current one is left open. For each key that a batch of the feed changes, the package closes the open version and opens the next, or marks it as deleted. It skips events that it has already applied, and collapses a batch's changes to one key into one version. You read the feed's pages from your log, and write the rows to your table.

## A first run
Make a project with `stet new DIR tool empty`, and in it run `stet add PATH/TO/THIS/FOLDER acme/versions`. The package needs no grants. Save this program as src/main.stet, and run `stet run src/main.stet`.

```stet
import net { Host }
import acme/versions { Loader }
import acme/versions/feed { Bookmark, Columns, Commit, Event, Feed, Operation, Page, Record }

// Stands in for your log. One batch inserts Ann, and a day later another moves her twice.
type SampleLog {}

SampleLog is Feed {
  fn read(self, _host: Host, _from: Bookmark) -> Feed.read {
    new_year = Moment.from_seconds(1_798_761_600)
    records: List<Record> = [
      ann(position: 1, batch: 1, :insert, "Oslo"),
      :commit(Commit { position: 2, batch: 1, previous: 0, event_count: 1, time: new_year }),
      ann(position: 3, batch: 2, :update, "Rome"),
      ann(position: 4, batch: 2, :update, "Lima"),
      :commit(Commit { position: 5, batch: 2, previous: 2, event_count: 2, time: new_year + 24h }),
    ]

    :page(Page { records, head: 5 })
  }
}

fn ann(position: Int, batch: Int, operation: Operation, city: Text) -> Record {
  columns: Columns = Map.of_pairs([("city", city)])
  :event(Event { position, batch, key: "ann", operation, columns })
}

fn main() {
  var loader = Loader()
  with Feed = SampleLog {} {
    progress = loader.catch_up(from => Feed.read("log.example.com", from))
    Console.print("{progress} at position {loader.position()}")
  }

  for row in loader.history.changed_after(0) {
    until = if row.closed() is some(end) { "until {end.time}" } else { "onward" }
    Console.print("{row.key} in {row.columns["city"] else "null"} from {row.start.time} {until}")
  }
}
```

It prints the rows of the history table. Ann's two moves were in one batch, so they make one version.

```text
caught_up at position 5
ann in Oslo from 2027-01-01T00:00:00.000Z until 2027-01-02T00:00:00.000Z
ann in Lima from 2027-01-02T00:00:00.000Z onward
```

## Loading your table
A scheduled job restores a loader from the saved table, catches up, and saves the rows that changed.

```stet
import acme/versions { History, Loader, Policy, Version }
import acme/versions/feed { Feed, Position }

// A new email is written in place, logins are left out, and any other change makes a version.
const policy = Policy { columns: Map.of_pairs([("email", :overwritten), ("last_login", :ignored)]) }

// Takes your table as it was saved, and returns the rows to write and the position to save with
// them. For a new table, pass 0 and no rows.
fn refresh(saved_position: Position, saved_rows: [Version]) -> (List<Version>, Position) {
  var loader = Loader.resume(History.restore(saved_position, saved_rows), policy)
  match loader.catch_up(from => Feed.read("log.example.com", from)) {
    :caught_up | :more_to_read => {}  // Only a call with a limit says that there's more.
    :stalled => Log.line("the feed stopped early, so the rest waits for the next run")
    :behind => Log.line("the log is behind the table: it lags, was reset, or is the wrong one")
  }

  (loader.history.changed_after(saved_position), loader.position())
}
```

Write the rows and the position **in one transaction**, replacing any row that has the same `key` and `start.position`. If two runs can overlap, have that transaction check that the saved position is still the one that its run began with, or the slower run could undo the other's work.

Save all of a `Version`. It has a `key`, its `columns`, a `start`, and an `end`, which is `:open`, `:replaced(stamp)` or `:deleted(stamp)`. A start or a stamp is a commit's position and time. Its `last_overwrite` is the position of the latest commit that overwrote it, or none.

You needn't restore the whole table, but mind these points:
- **Restore at least each key's latest row,** even a deleted one. That's the row with the greatest `start.position`, since times can tie.
- **To look up recent days after a restart, restore those days' rows too.** A history knows only the rows that it was given or has loaded, and finds nothing at other times.
- **If the log begins after the source already had rows, seed the table first,** or the first update of such a row is refused. Start each row of a snapshot at the commit that the snapshot was taken at, and save that commit's position, which has to be above 0. Or send the rows as a first batch.

| Call | What it does |
|-|-|
| `Loader(policy)`, `Loader.resume(history, policy)` | It starts at the log's beginning, or goes on from a history. |
| `loader.catch_up(read_from)` | It reads until it has all that the log had at its first read. Another call goes on where the last page ended. |
| `loader.catch_up(read_from, batch_limit: n)` | It also stops after the page in which it has applied n batches, where n is 1 or more. |
| `loader.receive(record)` | It takes in one record, for a feed that is pushed to you. |
| `loader.forget(cutoff, saved_position)` | It drops old versions from memory, and returns how many. |
| `history.current(key)`, `as_of(key, time)`, `versions(key)` | They find a key's open version, its version at some time, or all of them. |
| `history.changed_after(position)` | It lists the versions that were opened, overwritten or closed since then. |
| `History.restore(position, rows)` | It rebuilds a history from saved rows. |

## The feed
An `Event` has a log position, a batch id, a key, an operation and columns, whose values are text or null. An insert has the whole row, and an update has just what changed. Each batch also has a `Commit`, with its time, its number of events and the position of the commit before it. Batches come in log order, but records may be repeated, or reordered within their batch. A batch is held back until all of it has arrived.

`catch_up` gives one of four answers:
- `:caught_up` means that it has reached the `head` of its first page.
- `:more_to_read` means that it has applied its limit of batches, short of that head. Call it again now.
- `:behind` means that the head is below the loader's position, so nothing was taken in. The log lags, was reset, or is the wrong one. A wrong log that has already reached the position isn't noticed this way.
- `:stalled` means that the log has more, but the reads got no further. A record that's lost for good looks like this too, until a later batch arrives.

Raise an alarm if `:behind` or `:stalled` goes on at one position.

A read **gets further** if it completes a batch, or has a record at a position that the call hasn't read since it last applied a batch. Records past the first page's head don't count. A read that gets no further stalls the call at once, unless its page has records and a new cursor. The 1,000th read in a row that gets no further stalls it even so. The same loader can go on from there, but a restart would meet those repeats again, and needs larger pages to get past them.

`catch_up` fails with a `ReadError` if a read gives no page, and with a `Problem` if a batch is refused. Earlier batches stay applied, and to save them you have to catch the failure, which `refresh` doesn't. After a refusal, reading begins again at the last applied commit. A batch is refused if its records contradict each other, if it doesn't follow the last one, if another begins before it's whole, if it updates a key that doesn't exist, or if it's dated too early.

The log's clock may slip back by up to 300 seconds. If a batch would give a key a start or an end before its last one, the new one takes the last one's time. If it's over 300 seconds before, the batch is refused. A date far in the future is accepted, and then all loading stops at the next start or end for one of its keys, until you correct the saved rows.

## Writing a provider
You provide the `Feed` port, whose `read(host, from)` dials your log's host and returns a `Page` within 30 seconds. [demo/main.stet](demo/main.stet) has a provider that sends several pages. Yours has to do these things:
- **Use positions above 0.** If your log's offsets count from 0, add 1 to make positions. Building a record at position 0 panics, as does a commit that isn't above its `previous`.
- **Begin at `from.cursor`.** If there's none, or it has expired or is from another log, begin with the batch that follows the commit at `from.after`.
- **Say where the page ended, in `next`,** which the next read gets as its cursor. It's any text that lets you go on without leaving a record out, such as an offset. The last record's position won't do if records can be out of order. A page may end anywhere. An empty one gives back the cursor that it got, and one that ends between batches needs none.
- **Send a new record if there is one, or move the cursor past some repeats.** You needn't know which records are repeats.
- **Give the position of the log's latest commit as `head`,** however early the page ends.
- **Answer `:canceled` if your request was interrupted,** as below. If you answer `:unavailable`, a cancel is reported as `:timed_out`.

```stet
// `fetch_page` is yours. It asks the host for a page, or fails.
LogClient is Feed {
  fn read(self, host: Host, from: Bookmark) -> Feed.read {
    page = fetch_page(host, from) catch _ {
      return if tasks.is_canceled() { :canceled } else { :unavailable }
    }

    :page(page)
  }
}
```

## Choosing which columns make a version
A `Policy` gives a kind to each column in `columns`, and `rest` is the kind of all the others. With no policy, every column is versioned.

| Kind | What a change to the column does |
|-|-|
| `:versioned` | It closes the open version and opens the next. |
| `:overwritten` | It's written into the open version, in place. That can add or remove the column. |
| `:ignored` | It does nothing, and the column is left out of every new version. |

A closed version keeps all the values that it had before the batch that closed it. An overwrite has no time, so the 300-second rule takes no notice of it, and `as_of` gives overwritten values even for a time before they were written.

**The policy isn't saved with the table,** so give it to every loader. You can resume with another policy, which rewrites no row and makes no version by itself. A stored column that's now ignored stays in its version, and is left out of the next. **A column that's no longer ignored is missing or stale until an event sets it.**

## A loader that keeps running
This loader saves and forgets after every 500 batches, so it never holds a whole backlog unsaved. It keeps the versions that ended in the last three days, so use a later cutoff if those won't fit in memory. After a failed read or save, it tries again a minute later. At a refused batch, it saves the batches before it and fails.

Begin with the table's position and a loader that was resumed from it, or with `var saved_position: Position = 0` and a new loader. Import `Problem` and `ReadError` from the package too.

```stet
// Runs until it's canceled or a batch is refused. `saved_position` is the table's, and the loader
// may be ahead of it. To start again with the same loader, pass both as they were left.
fn keep_loading(edit loader: Loader, edit saved_position: Position) fails Problem {
  loop {
    var has_more = false, refusal: Problem? = none
    {
      progress = loader.catch_up(from => Feed.read("log.example.com", from), batch_limit: 500)
      has_more = progress is :more_to_read
      if progress is :stalled | :behind { Log.line("the feed is {progress}") }
    } catch failure {
      match failure {
        ReadError(:canceled) => return
        ReadError(error) => Log.line("{error}")
        Problem(problem) => refusal = problem
      }
    }

    // Even a call that failed may have applied some batches.
    while not try_to_save(loader.history.changed_after(saved_position), loader.position()) {
      if Timer.sleep(1m) is not :woke { return }
    }

    saved_position = loader.position()
    if refusal is some(problem) { fail problem }

    // Lookups for the last three days still give the same answers.
    dropped = loader.forget(Clock.now() - 72h, saved_position)
    Log.line("forgot {dropped} versions")
    if not has_more and Timer.sleep(1m) is not :woke { return }
  }
}

// `save` is yours. It writes the rows and the position in one transaction, or fails.
fn try_to_save(rows: [Version], position: Position) -> Bool {
  save(rows, position) catch error {
    Log.line("couldn't save: {error}")
    return false
  }

  true
}
```

A loader keeps every version in memory until you call `forget`, which drops the saved ones that ended at or before the cutoff, so that no lookup finds them. Any cutoff is allowed, and it isn't remembered. You can call it even in the middle of a batch, but it looks at every key, so once for each save is enough.
- **Pass the position that your table was last saved at,** or the lowest if you have several tables. A version that was closed after it stays, since it's still to be saved. With too high a position, those rows are lost.
- **Restart from your table,** and not from a history that has forgotten, which may lack a deleted key's latest row.
- A deleted key always takes a little memory. The loader keeps the time of its delete, so that its next version can't start before that.

## Testing your loader
A test that says `with feed` gets a fake feed. Its faults can be combined, and `heal` lifts them all.

```stet
import acme/versions/feed { insert, update }

test "half a batch is never saved" with feed {
  Feed.commit(Moment.from_seconds(100), [insert("ann", [("city", "Oslo"), ("tier", "gold")])])
  move = Feed.commit(Moment.from_seconds(200), [update("ann", [("city", "Rome")])])
  Feed.replay(5)         // Each read repeats up to five old records.
  Feed.reorder(seed: 1)  // Each batch is shuffled.
  Feed.limit_pages(1)    // Each read has at most one new record, and any repeats on top.
  Feed.stop_in(move)     // The feed ends in the middle of this batch.

  (rows, position) = refresh(0, [])
  expect rows.map(row => row.columns["city"]) == ["Oslo"]

  Feed.heal()
  (changed, _) = refresh(position, rows)
  expect changed.map(row => row.columns["city"]) == ["Oslo", "Rome"]
}
```

There's also `delete(key)`. Inside `simulate`, the fake is sometimes unavailable too.

## What's proved
The three rules of [SPEC.md](SPEC.md) are proved:
1. **No event is applied twice.** A record at or below the last applied position changes nothing, and nor does replaying any prefix of the records that were accepted.
2. **A key has at most one open version, and its versions never overlap in time.** That holds for a restored history too.
3. **A batch gives a key at most one new version.** The key's current row is then what you'd get by applying the batch's events in log order, apart from any ignored columns.

These are proved too:
- **Batches are applied whole.** Apart from `forget`, the history changes only by a whole batch of received records, which follows the last one. Such a batch is applied unless it updates a missing key or is dated too early, however its records are repeated, reordered or mixed with old ones. A loader never goes on waiting for a batch that it has been sent in full, and a refused record leaves the history as it was.
- **The past is kept.** The position never goes back. A closed version never changes, and an open one is only closed or overwritten. A start or an end takes its commit's position and time, or the time of the key's last start or end if that's later. It's never dated over 300 seconds after its commit.
- **A policy does what its table above says.** Under one policy, taking the overwritten and ignored columns out of the feed would give the same starts, ends and versioned values, and the same batches would be accepted.
- **`catch_up` ends, so long as each read returns.** (`stet add` doesn't run the proofs, so it lists that loop as one that may not end.) It fails only if a read gave no page or a record was refused. If it doesn't fail or say `:behind`, it has taken in every record that it read, and no others. Each of its reads after the first is given the cursor of the page before, and it reads no page once it has applied its limit.
- **Its answers are true.** It says `:caught_up`, `:more_to_read` and `:behind` just when they apply. It says `:stalled` only after a read that completed no batch, and had no record up to the first head that was new to the loader. Unless it has made 1,000 reads, that page was also empty or gave no new cursor.
- **Lookups are exact.** `current`, `as_of` and `changed_after` give just the versions that they should, of those in memory.
- **Saving and restoring lose nothing.** If your table matched the history at some position, writing `changed_after` that position makes it match again. A history's whole table is always accepted by `restore`, in any order, and gives back the same versions.
- **Forgetting drops just the versions that it should.** Current versions, and lookups at or after the cutoff, are as they were. The loader accepts the same batches as one that never forgets, and has the same rows to save since any position at or above those that you gave `forget`.

The proofs hold for any policy, records, rows and answers from the feed, whenever the call returns or fails. It isn't proved that no call panics or runs out of memory. They're about the history in memory, so they trust that your provider reads the right log and gives true heads and counts, and that you save and restore as this page says. The claims about several calls are in [proved.stet](proved.stet).

## What's only tested
- `catch_up` takes records in the order that they came, and so gets through a sound feed wherever its pages end, with any limit. A call after a stall or a failed read goes on from the last page.
- A call stalls at just the read that "The feed" above says, and gets through shorter runs of repeats.
- Each key's latest row is enough to restore from, and so is a seeded table.
- A whole run of replays, reordering, stops, clock slips, saves, forgetting and restarts leaves the same table as a model that takes snapshots of the source. It's tried with drawn policies, and with a new policy at each restart.
- A failure has the right `Problem`, `ReadError` or `RestoreError`, and the right message.
- The fake feed has the faults that it offers.
- This page's examples work, and the tests run that very code. The running loader is tried with a backlog, a stall, failed reads and saves, cancels and a refused batch.
- Large feeds load quickly. The scripts in test/ load a million events in a few seconds, and a backlog of 5 million changes to 100,000 customers in about 10 seconds. That backlog's peak of about 75 MB was only measured by hand.

The tests in tests/ have a file for each topic, such as stalls.tests and batch_limit.tests, and a module's own tests are beside it. Their helpers are in samples.tests, tests/support/ and test/support/.
