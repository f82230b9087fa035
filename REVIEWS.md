# Reviews

## 2027-01-07, at 4fd41ca
I found no wrong answer, lost row or panic in the loader. There's one small bug, in the speed of the fake feed.

### What I tried
All of it was from a separate program that added the package with `stet add`.
- The README's three examples, as they're written, and the demo.
- 20,000 drawn feeds, whose saved tables (300,000 rows) all matched a model that I wrote apart from the project's. They mixed policies, nulls, empty batches, tied and slipping times, shuffles and repeats, pages that are short, late or failed, expired cursors, lagging replicas, saves, forgetting, and restarts from the whole table or from each key's latest row.
- The largest position, batch ids and seeds, times 17,000 years either side of 1970, and keys that are empty or have a newline or a NUL.
- Speed, with positions 2^40 apart, keys that share 500 bytes, rows of 300 columns, a million versions of one key, forgetting after each of a million batches, and 4 million keys that come and go. None took over 5 s.

### Bug: the fake feed takes minutes to page through a large batch
**Input.** The README's test, with its `refresh` and three of its faults, on a larger batch:

```stet
test "a first load in small pages" with feed {
  changes = List.filled_by(100_000, i => insert("k{i}", [("city", "0")]))
  Feed.commit(Moment.from_seconds(0), changes)
  Feed.replay(5)
  Feed.reorder(seed: 1)
  Feed.limit_pages(1)
  (rows, _) = refresh(0, [])
  expect rows.size == 100_000
}
```

**Right answer.** It passes in a second or so. The spec ships the fake for teams to test their loaders with, the ticket's first batch is this large, and the README gives the fake no limit. The same inserts with the same faults take 0.7 s as 1,000 batches of 100, and 0.5 s as one batch in one page.

**What it did.** `stet test` gives up, with "didn't finish within the limit of 60 billion steps". So it does with 30,000 inserts, or with 100,000 in pages of 10. With `set_time_limit(500s)` it passes in 114 s. The time goes as the square of the batch: 20,000 inserts take 5.6 s, and 50,000 take 28 s. With `limit_pages(1)` as the only fault, 100,000 take 20 s. Only tests that use the fake are affected.

### For the owner to decide
README.md or NOTES.md names each of these, so I don't count them as bugs. I saw each happen, and each could hurt a user. The first five give no warning.
1. **Calling the README's `keep_loading` again after a failure loses rows.** Batch 1 inserts ann, and batch 2 inserts bob. The second read is `:unavailable`, so the function fails with ann applied and not saved. Called again with that loader, it saves just bob, at position 40, and ann never reaches the table. A comment says that the loader must be new or just resumed. But any brief outage ends this loop, and the README also says that a running loader can go on "with no need to restore". Should the example survive a failed read?
2. **`forget(cutoff, loader.position())` before a save loses rows.** With ann saved as open and then deleted, it drops her version, the rows to save are empty, and the table has her open for good. Should a wrong saved position be this easy to give?
3. **A commit that counts too few events loses the others.** With a count of 2, and the commit arriving before the inserts of c, b and a, the batch is applied with b and c, and a is `:skipped`. Should that be noticed?
4. **A wrong log whose commits line up is taken in.** A table at position 20 read another log with commits at 20 and 40, gained that log's second batch, and was `:caught_up`. Should a table know its log?
5. **A column that's no longer ignored puts a stale value in new versions.** `last_login` is stored as 1, set to 2 while it's ignored, and then versioned again. The next move opens a version that has 1.
6. **One date far in the future stops all loading.** After a move of ann dated in 2096, her next change is refused at every try, and other keys' later batches wait behind it. Only editing the saved rows gets past it. A batch whose commit never comes stops loading for good too, with `unfinished_batch`.
7. **Restoring from only the open rows can spoil the table.** Ann is deleted at 1000, and after such a restart she's inserted by a batch dated 900. Her two rows overlap, and `History.restore` then refuses the whole table. The README asks for deleted keys' latest rows too, but nothing checks that.
8. **Memory still grows with deleted keys.** With 1,000 live keys and regular forgetting, the peak was 151 MB after a million keys had come and gone, and 422 MB after 4 million.
