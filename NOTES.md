# Notes

## Open questions
None.

## Rules that must always hold
1. No event is applied twice. One at or below the last applied position is skipped, so replaying any prefix of the feed changes nothing.
2. A key has at most one open version, and its versions never overlap in time, whatever the log's clock does. A replaced version ends just where the next starts.
3. A batch gives a key at most one new version, which equals applying that batch's changes in log order, less any ignored columns. An insert and then a delete leave nothing.
4. A batch is applied whole or not at all, and none is passed over. The position to save is the last applied commit, so half a batch is never saved.
5. A closed version never changes. An open one is only closed, or has its overwritten columns changed.
6. A restart loses nothing and adds nothing. The rows to save are the versions that changed, each once, and restoring them gives the same history back, along with any versions that it had forgotten. Under one policy, saving them and restarting, at any points and with any replays, leaves the same table as one unbroken run. No overwrite is lost or undone.
7. A sound batch is never refused, however its records are repeated or reordered.
8. A loader never goes on waiting for a batch that it has been sent in full.
9. Where the pages end never changes the history that a feed gives. One call of `catch_up` loads a sound batch of any size, says `:stalled` only after a read that got no further, and always ends, whatever the feed sends.
10. `:caught_up` is never the answer short of the first page's head, or for a log that's behind the table. If the first page's head is below the position, the answer is `:behind`, and nothing is taken in.
11. Under one policy, overwritten and ignored columns never open or close a version. A key's starts, ends and versioned values are just those that the same feed gives with those columns taken out.
12. Forgetting leaves every key's current version, and every lookup for a time at or after the cutoff, just as it was. The versions that stay are unchanged.
13. Forgetting never changes the saved table. The rows to save, the batches that are refused and the dates of later changes are those of a loader that never forgot.
14. Limits, failed reads and failed saves never change the table that a feed gives in the end.
15. A call that says `:more_to_read` has applied at least its limit of batches.

## Other rules
- Each batch has a commit record, which gives its number of events, its time and the position of the commit before it. That's how a reader knows that the batch is whole.
- A commit's count is trusted. One that counts too few events is refused only if more than that arrive before it. Otherwise the batch is applied without the last ones, which are then skipped as old.
- No batch is abandoned. If the log keeps the events of one whose commit never comes, and goes on, every reading is refused with `unfinished_batch`.
- A delete closes the key's open version and marks it as deleted. There's no tombstone row, so a deleted key has no open version.
- An insert of a key that exists replaces the whole row, and a delete of one that doesn't does nothing. An update of a key that doesn't exist is refused.
- A key's net row is compared with its open version. If the key appears or disappears, or a versioned column differs, versions open and close, and the closed one keeps the values that it had before the batch. Otherwise, if an overwritten column differs, the open version's overwritten columns become the net row's, which may add or remove some. Otherwise the key is untouched.
- A version records the position of the commit that last overwrote it, and keeps that when it's closed. A new version has none.
- An event with only ignored columns still counts toward its batch, and is still refused if it updates a key that doesn't exist.
- A loader may be resumed with another policy, which rewrites no row and makes no version by itself. A stored column that's now ignored stays in its version, even through an overwrite, and is left out of the next.
- An overwrite has no time. It's never refused for its batch's date, and isn't a change to its key for the next two rules.
- A change to a key takes its commit's time. If that's before the key's last change by 300 seconds or less, it takes the time of that last change, whether it closes, opens or deletes. Its position is still the commit's.
- A batch that's dated more than 300 seconds before the last change to any key that it changes is refused whole, with `time_went_back`. A date far in the future is accepted, and then loading stops at the next change to one of its keys.
- A version is valid from its start until just before its end.
- If two changes to a key take the same time, both versions are kept, and the earlier one is valid at no time.
- A batch that leaves a key's row as it was makes no version, even if it deleted the key and inserted it again.
- A null column differs from an absent one, and the order of columns doesn't matter.
- A record at or below the last applied position is skipped without a look at what it holds.
- A commit that doesn't follow the last applied one is refused as a `gap` when it arrives, even if its batch isn't whole. So is the commit of a batch that the saved position falls inside.
- After a refusal, the records that were being held are dropped with the cursor, so their batch has to be read again.
- A read gets further if it completes a batch, or has a record at a position that this call hasn't read since it last applied one. Records past the first page's head don't count, since they could go on forever.
- A read that gets no further gives `:stalled`, unless its page has records and gives a cursor other than the one that the read was given. The 1,000th such read in a row gives it too. The count starts again in each call, and at each read that gets further. After a stall, the same loader goes on from that page.
- While README.md's running loader can't save, it reads no more. It holds a refusal back until the batches before it are saved. A cancel ends it with no failure and no last save.
- Every batch that a call applies counts toward its limit, even an empty one or one that an earlier call began. Each call has its own count, and its own first page's head.
- A read has 30 seconds. Part of a page that arrives as they run out is still used.
- `History.restore` refuses rows that overlap, rows that are newer than the saved position or start at position 0, and a row that says it was replaced, unless the key's next row starts at that very commit and time.
- It refuses a row whose last overwrite is above the saved position with `ahead_of_position`, and one whose last overwrite isn't strictly after its start and before any end with `broken_sequence`.
- No row is at position 0. To seed a table, stamp a snapshot's rows with the commit that it was taken at, or feed them in as a first batch.
- A history doesn't know that it was restored from only some rows. If a key's oldest rows, or some that came after a delete, were left out, `as_of` gives none for their time.
- `forget` drops the versions that were replaced or deleted at or before its cutoff, by a commit at or below the saved position that it's given, and says how many. Any cutoff is allowed, and neither is remembered. The saved position is trusted.
- A loader may forget in the middle of a batch. It keeps its position, its policy, its held records and its cursor.
- A forgotten version is in no lookup and no `changed_after`, even with 0.
- If all of a deleted key's versions are forgotten, the loader still keeps the key and the time of the delete, as its last change. No row holds that, so a restart takes its rows from the table, and not from a history that has forgotten some.
- The fake sends the rest of a batch in the order that its reader began with, even after `reorder` or `heal`.
