# Notes

## Open questions
The spec leaves these open. Each says what the package does today.
- **How does a reader know that a batch is whole?** The spec's events can't say, since they may be reordered or cut off. So each batch also has a commit record, which gives its number of events, its time and the position of the commit before it.
- **How is a delete marked?** It closes the key's open version and marks that version as deleted. There's no tombstone row, so a deleted key has no open version.
- **What if the log's clock goes back?** A batch is refused if it would date a key's change before that key's last one, since the versions would overlap. The package never makes up a date, so loading stops there until the caller corrects the commit's time. One date far in the future is accepted, and then all loading stops at the next batch that changes one of its keys, until the saved rows are corrected. The alternative is to date such a change at the key's last one, and go on.
- **Should an insert of a key that exists, or a delete of one that doesn't, be refused?** Both are accepted, since each has one meaning: the insert replaces the whole row, and the delete does nothing. An update of a key that doesn't exist is refused, since its other columns are unknown.
- **Can a table be seeded with rows from before the log began?** Not at position 0. No commit is there, and `changed_after(0)` would leave such a row out of the whole table, so `History.restore` refuses it. Stamp a snapshot's rows with the commit that it was taken at, or feed them in as a first batch.
- **What if a batch takes more than one read's 30 seconds to send?** Each read starts after the last commit, so `catch_up` stalls there every time, and the caller has to pass the records to `receive`. The alternative is a port with a cursor, so that a read can go on in the middle of a batch.
- **Can a batch be abandoned, so that its commit never comes?** It's assumed not. If the log keeps its events and goes on, every reading is refused with `unfinished_batch`. The alternative is to drop them once a later commit shows that it follows the last applied one.
- **Should a commit that counts too few events be noticed?** It's refused only if more events than it counts arrive before it. Otherwise the batch is applied without the last ones, which are then skipped as old. Noticing would take remembering the positions of applied events.
- **Is a feed whose latest commit is behind the history an error?** It counts as caught up, as suits a lagging replica. So a log that was reset, or the wrong host's, looks the same until it passes the saved position. The alternative is a third answer from `catch_up`.
- **Should a history know when it was restored from only some rows?** It doesn't. If a key's oldest rows, or some that came after a delete, were left out or lost, `as_of` gives none for their time, as if the key hadn't existed. The alternative is to save each key's number of versions, and fail for such a lookup.

## Rules that must always hold
1. No event is applied twice. One at or below the last applied position is skipped, so replaying any prefix of the feed changes nothing.
2. A key has at most one open version, and its versions never overlap in time. A replaced version ends just where the next starts.
3. A batch gives a key at most one new version, which equals applying that batch's changes in log order. An insert and then a delete leave nothing.
4. A batch is applied whole or not at all, and none is passed over.
5. The past isn't rewritten. A closed version never changes, and an open one can only be closed.
6. A restart loses nothing and adds nothing. The rows to save are the versions that changed, each once, and restoring them gives the same history back.
7. A sound batch is never refused, however its records are repeated or reordered.
8. A loader never goes on waiting for a batch that it has been sent in full.

## Other rules
- All of a batch's versions take its commit's time. A version is valid from its start until just before its end.
- If two batches with the same time change a key, both versions are kept, and the earlier one is valid at no time.
- A batch that leaves a key's row as it was makes no version, even if it deleted the key and inserted it again.
- A null column differs from an absent one, and the order of columns doesn't matter.
- A record at or below the last applied position is skipped without a look at what it holds.
- A commit that doesn't follow the last applied one is refused as a `gap` when it arrives, even if its batch isn't whole. So is the commit of a batch that the saved position falls inside.
- After a refusal, the records that were being held are dropped, so their batch has to be read again.
- A read has 30 seconds. Part of a page that arrives as they run out is still used.
- `History.restore` refuses rows that overlap, rows that are newer than the saved position or start at position 0, and a row that says it was replaced, unless the key's next row starts at that very commit and time.
