# Reviews

## 2027-01-07, at 4fd41ca
I found no wrong answer, lost row or panic in the loader. There's one small bug, in the speed of the fake feed.

### What I tried
All of it was from a separate program that added the package with `stet add`.
- The README's three examples, as they're written, and the demo.
- 20,000 drawn feeds, whose saved tables (300,000 rows) all matched a model that I wrote apart from the project's. They mixed policies, nulls, empty batches, tied and slipping times, shuffles and repeats, pages that are short, late or failed, expired cursors, lagging replicas, saves, forgetting, and restarts from the whole table or from each key's latest row.
- The largest position, batch ids and seeds, times 17,000 years either side of 1970, and keys that are empty or have a newline or a NUL.
- Speed, with positions 2^40 apart, keys that share 500 bytes, rows of 300 columns, a million versions of one key, forgetting after each of a million batches, and 4 million keys that come and go. None took over 5 s.

### Bug: the fake feed takes minutes to page through a large batch
**Input.** The README's test, with its `refresh` and three of its faults, on a larger batch:

```stet
test "a first load in small pages" with feed {
  changes = List.filled_by(100_000, i => insert("k{i}", [("city", "0")]))
  Feed.commit(Moment.from_seconds(0), changes)
  Feed.replay(5)
  Feed.reorder(seed: 1)
  Feed.limit_pages(1)
  (rows, _) = refresh(0, [])
  expect rows.size == 100_000
}
```

**Right answer.** It passes in a second or so. The spec ships the fake for teams to test their loaders with, the ticket's first batch is this large, and the README gives the fake no limit. The same inserts with the same faults take 0.7 s as 1,000 batches of 100, and 0.5 s as one batch in one page.

**What it did.** `stet test` gives up, with "didn't finish within the limit of 60 billion steps". So it does with 30,000 inserts, or with 100,000 in pages of 10. With `set_time_limit(500s)` it passes in 114 s. The time goes as the square of the batch: 20,000 inserts take 5.6 s, and 50,000 take 28 s. With `limit_pages(1)` as the only fault, 100,000 take 20 s. Only tests that use the fake are affected.

### For the owner to decide
README.md or NOTES.md names each of these, so I don't count them as bugs. I saw each happen, and each could hurt a user. The first five give no warning.
1. **Calling the README's `keep_loading` again after a failure loses rows.** Batch 1 inserts ann, and batch 2 inserts bob. The second read is `:unavailable`, so the function fails with ann applied and not saved. Called again with that loader, it saves just bob, at position 40, and ann never reaches the table. A comment says that the loader must be new or just resumed. But any brief outage ends this loop, and the README also says that a running loader can go on "with no need to restore". Should the example survive a failed read?
2. **`forget(cutoff, loader.position())` before a save loses rows.** With ann saved as open and then deleted, it drops her version, the rows to save are empty, and the table has her open for good. Should a wrong saved position be this easy to give?
3. **A commit that counts too few events loses the others.** With a count of 2, and the commit arriving before the inserts of c, b and a, the batch is applied with b and c, and a is `:skipped`. Should that be noticed?
4. **A wrong log whose commits line up is taken in.** A table at position 20 read another log with commits at 20 and 40, gained that log's second batch, and was `:caught_up`. Should a table know its log?
5. **A column that's no longer ignored puts a stale value in new versions.** `last_login` is stored as 1, set to 2 while it's ignored, and then versioned again. The next move opens a version that has 1.
6. **One date far in the future stops all loading.** After a move of ann dated in 2096, her next change is refused at every try, and other keys' later batches wait behind it. Only editing the saved rows gets past it. A batch whose commit never comes stops loading for good too, with `unfinished_batch`.
7. **Restoring from only the open rows can spoil the table.** Ann is deleted at 1000, and after such a restart she's inserted by a batch dated 900. Her two rows overlap, and `History.restore` then refuses the whole table. The README asks for deleted keys' latest rows too, but nothing checks that.
8. **Memory still grows with deleted keys.** With 1,000 live keys and regular forgetting, the peak was 151 MB after a million keys had come and gone, and 422 MB after 4 million.

## 2027-01-07, a second review, at 24d700a
I looked where the review above didn't, and found no wrong version, lost row or panic in the loader. There's one small bug, in the error that a canceled read gives. The code hasn't changed, so the bug above is still open.

### What I tried
All of it was from separate programs that added the package with `stet add`.
- A real provider over HTTP, with a server that hung for over 30 seconds or cut a body short, and a cancel during a read. Each later call went on from there and lost nothing. That program also passes `stet release`. With simulated time, I tried pages that the 30 seconds, a caller's deadline or a cancel cut short.
- 30,000 drawn feeds whose records were lost, repeated or moved into other batches, a third of them with one id for every batch, sent by `receive` and `catch_up` in turn. Through 94,000 refusals and 100,000 stalls, the history always equaled an undamaged loader's at that position, and a sound feed then finished it. Their tables were refused with a row doubled, a replacement missing or too low a position.
- The fake, with its faults set and lifted between the reads of two loaders (10,000 runs), and with a writer and two readers in one simulation. The ticket's cases 1 to 4 and 7, through the fake.
- Memory and speed. Ignored columns aren't kept: 100,000 rows of 300 columns take 78 MB when all but two are ignored, against 3.4 GB. With regular forgetting, 100,000 keys peak at 74 MB after 5 million changes, and after 20 million. Restoring 600,000 shuffled rows, and a million `as_of` lookups, each take under a second.

### Bug: a canceled read is reported as a timeout
**Input.** A provider that gives just the two answers that the port lists, and a task that's canceled while the log's host is still working on a read, as at a shutdown:

```stet
// In the provider's `read`:
wire = api.get_json<Wire>("/{offset}") catch _ { return :unavailable }

// In the caller, where `load` calls `catch_up` and logs its failure:
tasks.cancel_when(() => load(edit loader), () => { _ = Timer.sleep(1s) })
```

**Right answer.** `catch_up` fails with `:canceled`, "the read of the change feed was canceled". `ReadError` has that case for this, and the read had 29 of its 30 seconds left.

**What it did.** After 1 second it failed with `:timed_out`, "the change feed didn't answer in time", just as it did when the server really hung. So a shutdown is logged as the feed's fault, and the error can't tell a caller to stop. Nothing is lost. A provider that itself returns `:canceled` gets the right answer, but "Writing a provider" doesn't ask for that.

### For the owner to decide
These go on from the eight above. Each follows from what README.md or NOTES.md says, so I don't count them as bugs. I saw each happen. The first five give no warning at the time.

9. **Taking "each key's latest row" by its time can lose a delete.** Ann is inserted at 1000, deleted at 990 and inserted again at 995. The clock slipped, so both of her rows start at 1000, and picking the greatest start time gave the deleted one. Restored from that, the loader passed over her next delete with no row to save, so the table has her open for good. Should the README say that latest means the greatest `start.position`?
10. **Resuming without the policy writes versions that can't be taken back.** With the README's policy left out of `Loader.resume`, a new email and a new login each closed ann's version and opened another. Should `resume` require a policy?
11. **A saved position that's ahead of the rows skips changes.** With the rows of position 20 and a position of 40, ann's move to Rome is lost, and her next version has Oslo. Two overlapping runs without the README's check spoil the table too: the slower reopened Oslo beside Rome, and `History.restore` then refused the whole table. So it did after a restart from a history that had forgotten a delete, as in 7.
12. **A restart from each key's latest row stops dating late facts.** Ann moved at 200, and after such a restart `as_of` at 199 gives none, just as for a customer who didn't exist. The ticket's loader asks about the last few days. Should the README say to restore those days' rows too?
13. **A date far in the past is accepted for a new key.** After a batch dated 2027, one dated 1970 inserted bob, whose version then starts in 1970. Only a key's own last change is compared.
14. **`keep_loading` can't forget during its first load.** `catch_up` doesn't return until it reaches the head, so a backlog of 5 million changes to 100,000 keys peaked at 2.5 GB, against 74 MB when they were loaded 50,000 at a time. If that's more than the machine has, nothing is saved and each restart does the same. Should a call be able to stop after some batches?
15. **A page of repeats stalls the README's `refresh` for good.** The log holds 100 events of a batch twice, as after a producer's retry, and the provider sends 100 records a page by offset. That breaks "send at least one new record", but such a provider doesn't know. A running loader gets past it at its second call. `refresh` starts anew each time, so all three runs stalled at position 0.
16. **One update of a missing key stops all loading,** as in 6. `refresh` then failed at every run, and never saved even the sound batch before it. A log that begins after the source table already had rows would do this, unless the table is seeded first.
17. **A record at position 0 panics** as it's built. A provider that uses offsets counted from 0 as positions meets that at its first record.
