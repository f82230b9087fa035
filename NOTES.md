# Notes

## Open questions
None.

## Rules that must always hold
1. No event is applied twice. One at or below the last applied position is skipped, so replaying any prefix of the feed changes nothing.
2. A key has at most one open version, and its versions never overlap in time, whatever the log's clock does. A replaced version ends just where the next starts.
3. A batch gives a key at most one new version, which equals applying that batch's changes in log order, less any ignored columns. An insert and then a delete leave nothing.
4. A batch is applied whole or not at all, and none is passed over, so the position to save is always a commit's. A sound batch is never refused, however its records are repeated or reordered, and no batch is still waited for once it has been sent in full.
5. A closed version never changes. An open one is only closed, or has its overwritten columns changed.
6. The rows to save are the versions that changed, each once. Restoring the saved table gives the same history back, along with any versions that it had forgotten.
7. Under one policy, a feed always gives the same table in the end, and has the same batches refused. Restarts, replays, where the pages end, limits, failed reads, failed saves and forgetting make no difference, to its dates or its overwrites either.
8. Under one policy, overwritten and ignored columns never open or close a version. A key's starts, ends and versioned values are just those that the same feed gives with those columns taken out.
9. Forgetting never changes the rows to save, a key's current version, a lookup for a time at or after the cutoff, or a version that stays.
10. A call of `catch_up` always ends, whatever the feed sends, and one call loads a sound batch of any size. Its answer is true:
    - `:caught_up` is never said short of the first page's head. If that head is below the position, the answer is `:behind`, and nothing is taken in.
    - `:stalled` is only said after a read that got no further.
    - `:more_to_read` is only said once the call has applied its limit of batches.

## Other rules
- An insert of a key that exists replaces the whole row. A delete of a key that doesn't exist does nothing, and no delete adds a tombstone row.
- A batch is judged by the net row that it leaves each key. If that's the row that the key had, there's no new version, even if the batch deleted the key and inserted it again.
- A null column differs from an absent one, and the order of columns doesn't matter.
- A version is valid from its start until just before its end. If those have the same time, it's kept, and is valid at no time.
- A version keeps its `last_overwrite` when it's closed, and a new version has none.
- An event with only ignored columns still counts toward its batch, and is still refused if it updates a key that doesn't exist.
- A record at or below the last applied position is skipped without a look at what it holds.
- A commit that counts too few events is refused only if more than that arrive before it. Otherwise the batch is applied without the last ones, which are then skipped as old.
- If the log keeps the events of a batch whose commit never comes, and goes on, every reading is refused with `unfinished_batch`.
- A commit that doesn't follow the last applied one is refused as a `gap` when it arrives, even if its batch isn't whole. So is the commit of a batch that the saved position falls inside.
- A refusal drops the records that were being held, so a caller of `receive` has to send their batch again.
- Each call of `catch_up` counts its own reads and batches. Every batch that it applies counts toward its limit, even an empty one or one that an earlier call began. It takes in all of its last page, and so may apply or refuse a batch past its limit.
- Part of a page that arrives as a read's 30 seconds run out is still used. With no page, the call fails with `:timed_out`.
- `History.restore` refuses a row that starts at position 0, or that starts, ends or was overwritten above the saved position. It refuses rows that overlap, a last overwrite that isn't strictly between its row's start and any end, and a replaced row whose key's next row doesn't start at that very commit and time.
- The fake sends the rest of a batch in the order that its reader began with, even after `reorder` or `heal`.
