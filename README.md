# versions
A Stet package that turns a change-capture feed into dimension versions. For each key that a batch changes, it closes the open version and opens the next, or marks it as deleted. It skips events that it has already applied, and collapses a batch's changes to one key into one net version. A policy chooses which columns make a version.

## A first run
In your project, run `stet add PATH/TO/THIS/FOLDER acme/versions`. The package needs no grants. Then save this program as src/main.stet, and run `stet run src/main.stet`.

```stet
import net { Host }
import acme/versions { Loader }
import acme/versions/feed { Bookmark, Columns, Commit, Event, Feed, Operation, Page, Record }

// Stands in for your log. One batch inserts Ann, and a day later another moves her twice.
type SampleLog {}

SampleLog is Feed {
  fn read(self, _host: Host, _from: Bookmark) -> Feed.read {
    new_year = Moment.from_seconds(1_798_761_600)
    records: List<Record> = [
      ann(position: 1, batch: 1, :insert, "Oslo"),
      :commit(Commit { position: 2, batch: 1, previous: 0, event_count: 1, time: new_year }),
      ann(position: 3, batch: 2, :update, "Rome"),
      ann(position: 4, batch: 2, :update, "Lima"),
      :commit(Commit { position: 5, batch: 2, previous: 2, event_count: 2, time: new_year + 24h }),
    ]

    :page(Page { records, head: 5 })
  }
}

fn ann(position: Int, batch: Int, operation: Operation, city: Text) -> Record {
  columns: Columns = Map.of_pairs([("city", city)])
  :event(Event { position, batch, key: "ann", operation, columns })
}

fn main() {
  var loader = Loader()
  with Feed = SampleLog {} {
    progress = loader.catch_up(from => Feed.read("log.example.com", from))
    Console.print("{progress} at position {loader.position()}")
  }

  for row in loader.history.changed_after(0) {
    until = if row.closed() is some(end) { "until {end.time}" } else { "onward" }
    Console.print("{row.key} in {row.columns["city"] else "null"} from {row.start.time} {until}")
  }
}
```

It prints the rows of the history table. Ann's two moves were in one batch, so they make one version.

```text
caught_up at position 5
ann in Oslo from 2027-01-01T00:00:00.000Z until 2027-01-02T00:00:00.000Z
ann in Lima from 2027-01-02T00:00:00.000Z onward
```

## Using it
```stet
import acme/versions { History, Loader, Policy, Version }
import acme/versions/feed { Feed, Position }

// A new email is written in place, logins are left out, and any other change makes a version.
const policy = Policy { columns: Map.of_pairs([("email", :overwritten), ("last_login", :ignored)]) }

// Takes your table as it was saved, and returns the rows to write and the position to save with
// them. For a new table, pass 0 and no rows.
fn refresh(saved_position: Position, saved_rows: [Version]) -> (List<Version>, Position) {
  var loader = Loader.resume(History.restore(saved_position, saved_rows), policy)
  match loader.catch_up(from => Feed.read("log.example.com", from)) {
    :caught_up | :more_to_read => {}  // Only a call with a limit says that there's more.
    :stalled => Log.line("the feed stopped early, so the rest waits for the next run")
    :behind => Log.line("the log is behind the table: it lags, was reset, or is the wrong one")
  }

  (loader.history.changed_after(saved_position), loader.position())
}
```

Write the rows and the position **in one transaction**, replacing any row that has the same `key` and `start.position`. If two runs can overlap, have that transaction check that the saved position is still the one that its run began with, or the slower run could reopen a closed version or undo an overwrite.

If `catch_up` fails, this example saves nothing, and the next run reads it all again. To keep the batches before the failure, catch it and save as usual. A loader that keeps running can call `catch_up` again, with no need to restore, and goes on where its last page ended. After a restart or a refusal, reading begins at the last applied commit.

| Call | What it does |
|-|-|
| `Loader(policy)`, `Loader.resume(history, policy)` | Starts at the log's beginning, or from a history. With no policy, every column is versioned. |
| `loader.catch_up(read_from)` | Reads until it has all that the log had at the first read, or the reads get no further. |
| `loader.catch_up(read_from, batch_limit: n)` | Also returns after the page in which it has applied n batches, where n is 1 or more. It takes in all of that page. If it's still short of the head, it says `:more_to_read`, and the next call goes on from there. |
| `loader.receive(record)` | Takes in one record, for a feed that is pushed to you. |
| `loader.forget(cutoff, saved_position)` | Drops from memory the saved versions that ended at or before the cutoff, and returns how many. |
| `history.current(key)`, `as_of(key, time)`, `versions(key)` | Looks up a key's open version, its version at some time, or all of them. |
| `history.changed_after(position)` | Lists the versions that were opened, overwritten or closed since then. With 0, it's all that the history has. |
| `History.restore(position, rows)` | Rebuilds a history. Each key's latest row is enough, even if that one is deleted. |

A `Version` has a `key`, its `columns`, a `start` and an `end`, which is `:open`, `:replaced(stamp)` or `:deleted(stamp)`. A start or a stamp is a commit's position and time, unless the clock has slipped (see below). Its `last_overwrite` is the position of the latest commit that overwrote it, or none. Save that with the rest of the row, and leave it out for a row that was saved without one. The history is kept in memory. It knows only the rows that it was restored from and those loaded since, so if you left older ones out or had them forgotten, `as_of` gives none for their time and `changed_after(0)` lacks them.

## A loader that keeps running
This one saves and forgets after every 500 batches, so it never holds a whole backlog unsaved. It does keep the versions that ended in the last three days, so if those won't fit in memory, use a later cutoff. It outlasts a failed read or a failed save, and tries again a minute later. At a refused batch, it saves the batches before it and fails with that problem.

Begin with the table's position and a loader that was resumed from it, or with `var saved_position: Position = 0` and a new loader. It also imports `Problem` and `ReadError` from the package.

```stet
// Runs until it's canceled or a batch is refused. `saved_position` is the table's, and the loader
// may be ahead of it. To start again with the same loader, pass both as they were left.
fn keep_loading(edit loader: Loader, edit saved_position: Position) fails Problem {
  loop {
    var has_more = false, refusal: Problem? = none
    {
      progress = loader.catch_up(from => Feed.read("log.example.com", from), batch_limit: 500)
      has_more = progress is :more_to_read
      if progress is :stalled | :behind { Log.line("the feed is {progress}") }
    } catch failure {
      match failure {
        ReadError(:canceled) => return
        ReadError(error) => Log.line("{error}")
        Problem(problem) => refusal = problem
      }
    }

    // Even a call that failed may have applied some batches.
    while not try_to_save(loader.history.changed_after(saved_position), loader.position()) {
      if Timer.sleep(1m) is not :woke { return }
    }

    saved_position = loader.position()
    if refusal is some(problem) { fail problem }

    // Lookups for the last three days still give the same answers.
    dropped = loader.forget(Clock.now() - 72h, saved_position)
    Log.line("forgot {dropped} versions")
    if not has_more and Timer.sleep(1m) is not :woke { return }
  }
}

// `save` is yours. It writes the rows and the position in one transaction, or fails.
fn try_to_save(rows: [Version], position: Position) -> Bool {
  save(rows, position) catch error {
    Log.line("couldn't save: {error}")
    return false
  }

  true
}
```

## Forgetting old versions
A loader keeps every version in memory until you tell it to forget, as the one above does after each save. `forget` drops the versions that were replaced or deleted at or before the cutoff, and never an open one. Any cutoff is allowed, and it isn't remembered. You can call it at any moment, even in the middle of a batch, but it looks at every key, so once for each save is enough.
- **Pass the position that your table was last saved at.** A version that was closed after it stays, whatever the cutoff, since it's still among the rows to save. The loader takes your word for it, so with too high a position those rows are lost. If you save to several tables, pass the lowest.
- **Restart from your table,** and not from the `changed_after(0)` of a history that has forgotten. That lacks the forgotten rows, and a restart needs each key's latest, even a deleted one.
- A deleted key still takes a little memory after all of its versions are gone. The loader keeps the key and the time of its delete, so that a slipped clock can't start its next version before the saved one ends.

## Choosing which columns make a version
A `Policy` gives a kind to each column in `columns`, and `rest` is the kind of all the others, which is `:versioned` unless you set it.

| Kind | What a change to the column does |
|-|-|
| `:versioned` | It closes the open version and opens the next. |
| `:overwritten` | It's written into the open version, in place. That can add or remove the column. |
| `:ignored` | Nothing, and the column is left out of every new version. |

If a batch deletes a key or changes a versioned column, the closed version keeps all the values that it had before that batch. An overwrite has no time, so it's never refused for its batch's date, and isn't a key's last change for the 300-second rule below. `as_of` gives a version's latest overwritten values even for a time before they were written.

**The policy isn't saved with the table,** so give it to every loader. One that's resumed without it versions every column. You can resume with another policy, which rewrites no row and makes no version by itself:
- A stored column that's now ignored stays in its version, and is left out of the next.
- **A column that's no longer ignored is missing or stale until an event sets it,** since the changes that were ignored aren't read again.

## The feed
- An `Event` has a log position, a batch id, a key, an operation and columns, whose values are text or null. An insert has the whole row, and an update has just what changed.
- Each batch also has a `Commit`, with its time, its number of events and the position of the commit before it. A batch is held back until its commit and all of its events have arrived.
- Batches come in log order. Records may be repeated, or reordered within their batch.

A batch is refused with a `Problem` if its records contradict each other, if it doesn't follow the last one, if another begins before it's whole, if it updates a key that doesn't exist, or if it's dated more than 300 seconds before the last change to a key for which it opens or closes a version. Earlier batches stay applied. To try again, read from `loader.position()`.

The log's clock may slip back a little. If a batch is dated before a key's last change by 300 seconds or less, that key's change takes the time of its last change, and the batch's other keys take the commit's time. A date far in the future is accepted, and then all loading stops at the next change to one of its keys, until the saved rows are corrected.

A record that the feed has lost for good looks like one that's late, until a later batch arrives. If none does, `catch_up` says `:stalled` every time, so raise an alarm if that goes on at one position.

If the first page's `head` is below the loader's position, `catch_up` says `:behind` and takes nothing in. A lagging replica looks like that for a while, and so does a log that was reset or is the wrong host's, so raise an alarm if it goes on. A wrong log that has already reached or passed the position isn't noticed this way.

## Writing a provider
You provide the `Feed` port, whose one operation, `read(host, from)`, dials your log's host and returns a `Page` within 30 seconds. [demo/main.stet](demo/main.stet) is a whole program with a provider, which `stet build demo/main.stet` builds. A provider has to do these things:
- **Begin at `from.cursor`.** If there's none, or you can't use it because it has expired or is from another log, begin with the batch that follows the commit at `from.after`.
- **Say where the page ended, in `next`.** The page may end anywhere, and the next read gets `next` back as its cursor. It's any text that lets you go on without leaving a record out, such as an offset or your log's page token. The last record's position won't do if records can be out of order. An empty page gives back the cursor that it got, and a page that ends between batches needs none.
- **Send a new record if there is one, or move the cursor past some repeats.** You needn't know which records are repeats. A read that gets no further makes `catch_up` say `:stalled`, unless its page has records and a `next` other than the cursor that it was given. **The 1,000th such read in a row stalls it too.** The same loader goes on from there, but a restart would meet those repeats again, and needs larger pages to get past them.
- **Give the position of the log's latest commit as `head`,** however early the page ends.
- **Answer `:canceled` if your request was interrupted,** as below. Then `catch_up` fails with `:canceled` if its task was canceled, and with `:timed_out` if the time ran out. If you answer `:unavailable`, both are reported as `:timed_out`, since the package would need a grant to tell them apart.

```stet
// `fetch_page` is yours. It asks the host for a page, or fails.
LogClient is Feed {
  fn read(self, host: Host, from: Bookmark) -> Feed.read {
    page = fetch_page(host, from) catch _ {
      return if tasks.is_canceled() { :canceled } else { :unavailable }
    }

    :page(page)
  }
}
```

## Testing your loader
A test that says `with feed` gets a fake feed. Its faults can be combined, and `heal` lifts them all.

```stet
import acme/versions/feed { insert, update }

test "half a batch is never saved" with feed {
  Feed.commit(Moment.from_seconds(100), [insert("ann", [("city", "Oslo"), ("tier", "gold")])])
  move = Feed.commit(Moment.from_seconds(200), [update("ann", [("city", "Rome")])])
  Feed.replay(5)         // Each read repeats up to five old records.
  Feed.reorder(seed: 1)  // Each batch is shuffled.
  Feed.limit_pages(1)    // Each read has at most one new record, and any repeats on top.
  Feed.stop_in(move)     // The feed ends in the middle of this batch.

  (rows, position) = refresh(0, [])
  expect rows.map(row => row.columns["city"]) == ["Oslo"]

  Feed.heal()
  (changed, _) = refresh(position, rows)
  expect changed.map(row => row.columns["city"]) == ["Oslo", "Rome"]
}
```

There's also `delete(key)`. Inside `simulate`, the fake is sometimes unavailable too.

## What's proved
These hold for any policy, records, rows and answers from the feed, whenever the call returns or fails. They say nothing of a call that panics or runs out of memory, and it isn't proved that none does. The claims about several calls are in [proved.stet](proved.stet).

**Loading,** one record at a time with `loader.receive`
- A record at or below the last applied position changes nothing. After records have been accepted, replaying any prefix of them changes nothing, even in the middle of a batch.
- A key has at most one open version, and no two of its versions are valid at the same time. That holds for a restored history too.
- A batch gives a key at most one new version. The key's current row is then what you'd get by applying the batch's events, in log order, to the row that it had, apart from any ignored columns.
- Versions open and close just when a batch makes the key appear or disappear, or leaves a versioned column different. A new version has no ignored column and no last overwrite.
- If a batch opens and closes nothing for a key, it changes only the overwritten columns that differ, and the open version records the commit's position. If none differs, the key's versions are untouched.
- Overwritten and ignored columns never open or close a version. As long as the policy stays the same, taking those columns out of the feed would give the same starts, ends and versioned values, and the same batches would be accepted.
- Apart from `forget`, the history changes only by a whole batch of records that were received. That batch follows the last one applied, and has as many events as its commit says, all with the commit's batch id and within its positions. A refused record leaves the history as it was, and drops the records that were held.
- A whole batch is applied if it's sound, and never otherwise. It's sound if it follows the last one, updates no missing key, and isn't dated more than 300 seconds before the last change to a key for which it opens or closes a version. Its records may come in any order, repeated, and among old ones, as long as no other new record comes among them.
- A loader never goes on waiting for a batch that it has been sent in full. Whether or not the batch is sound, and whatever else is sent, the loader gets past it or refuses a record.
- A closed version never changes. An open one is only closed, at its batch's commit, or has its overwritten columns changed.
- A start or an end takes its commit's position and time. If the key's last start or end was later, even a forgotten one, it takes that time instead. It's never dated more than 300 seconds after its commit.

**Catching up,** as `loader.catch_up(from => Feed.read(host, from))`, with any limit or none, whatever the reads answer
- The position never goes back and the past is kept, even if the call fails.
- It says `:behind` just when the `head` of the first page is below the position, and then the loader is as it was.
- Otherwise it says `:caught_up` just when the position has reached that head. It says `:stalled` only if its last read completed no batch, and had no record at a new position up to that head. Unless it has made at least 1,000 reads, that page was also empty or gave no new cursor.
- Once it has applied its limit of batches, it reads no further page. It says `:more_to_read` just when it has done that and is short of the head, and the loader then has the last page's cursor. With no limit, it never says so.
- If it says `:caught_up`, `:more_to_read` or `:stalled`, it has taken in every record that it read, and no others. That it takes them in the order they came, so that a sound feed isn't refused, is only tested.
- Each read is given the last applied position, and each after a call's first is given the cursor of the page before. After a refusal, the next read is given none.
- It stops reading in the end, even if the log keeps growing or a batch never ends, so long as each read returns. (`stet add` lists that loop as one that may not end, since it doesn't run the proofs.)
- It fails only if a read gave no page or a record was refused.

**Looking up, saving and restoring**
- `current` and `as_of` give the key's version that's open, or valid at that time, and none if there isn't one. Once a key's oldest version in the history has started, only a delete makes `as_of` find nothing.
- `changed_after(position)` lists just the history's versions that were opened, overwritten or closed after that position, each once. With 0, that's all of them.
- No two versions have the same key and start position. If your table matched the history at some position, then after more loading, writing `changed_after` that position makes it match again.
- A restored history has the position and just the rows that it was given, each under its own key. No last overwrite in it is above that position, or outside its version's start and end. A history's whole table is always accepted, in any order, and gives back the same versions.

**Forgetting**
- `forget` drops just the versions that ended at or before the cutoff, by a commit at or below the saved position, and returns how many. The versions that stay are unchanged, and so are the position, the policy, the held records and the cursor.
- Every key's current version, and every lookup for a time at or after the cutoff, is as it was. A lookup for an earlier time finds what it did, or nothing if that version is gone.
- Batch after batch, a loader that forgets has the same rows to save as one that never does, and accepts the same batches. That holds as long as you don't ask `changed_after` for a position below one that you gave `forget`.

The proofs are about the history in memory, and take what you give it on trust. Your table can still lose rows, or get versions that overlap, unless:
- your provider reads the right log, and each page's `head` and each commit's count are true
- the saved position that you give `changed_after`, `forget` and `restore` is the table's own
- you restore from at least each key's latest row, even a deleted one
- you write the rows and the position in one transaction.

## What's only tested
- That each key's latest row is enough to restore from and go on loading.
- That a whole run of saves, restarts and replays under one policy leaves the same table as an unbroken one. Saving, restoring, replaying and forgetting are each proved, as above.
- The running loader above. Tests run that very code with a backlog, failed reads, failed saves, cancels and a refused batch, and compare its table with an unbroken run's.
- Which `Problem`, `ReadError` or `RestoreError` a refusal gives, and its message. The provider above is run with a cancel and with a timeout.
- That a call stalls at just the 1,000th read in a row that only moves the cursor past repeats, and gets through shorter runs of them.
- That neither a limit nor where the pages end changes the history, and that a call after a stall or a failed read goes on from the last page's cursor.
- The fake feed, and that `catch_up` gets all the way through a feed with its faults. A loader that faces replays, reordering, short pages, a slipping clock, stops and restarts is compared with a model that takes snapshots of the source table, with no policy and with drawn ones. So is one whose policy changes at each restart, and one that forgets, saved or not.
- Speed. A script loads a million events, in one batch, in many, and from pages of one record, in a few seconds each. Another loads 100,000 customers and 500,000 updates, with a policy, without, and while saving and forgetting, in a second or two each. A third loads a backlog of 5 million changes to those customers, 500 batches a call, in about 15 seconds. That forgetting frees the memory was only measured by hand, and that backlog peaks at about 75 MB.

That a record's position is above 0, and a commit's is above its `previous`, is checked at run time. Building a record that breaks either rule panics.
