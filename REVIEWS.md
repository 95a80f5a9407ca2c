# Reviews

The owner has since answered the questions in both of these, and the bug is fixed. README.md and
NOTES.md say what holds today.

## 2027-01-06, of 6149835
One narrow bug was found. Everything below was seen in the built server. In a sheet, ` | ` stands for
the end of a line.

### Bug: a space at the end of a name gets a sheet round a withdrawal
**Input,** all from an adviser:
1. `POST /students` with `{"name": "Di Fox "}`, as if pasted from the office's sheet.
2. `PUT /students/:id/consent` with `{"granted": false}`.
3. `POST /roster` with `school_id,name,consent | 13,Di Fox ,yes`, which has the very same name.

**The right answer** is 400 `bad_sheet`, with line 2 `possible_duplicate`, as for a name without the
space. README.md gives that for "a new school id with the name of a student who has none". The limit
that the owner accepted is for a name that differs from the sheet's, and these two were sent byte for
byte the same. Spaces around a cell are meant to be ignored, but that shouldn't leave a student whom
no sheet can match.

**The program** answers 200, with 13 in `added` and `granted`, so Di has a second record that
consents. A leading space does the same, even in a quoted cell, and so does a no-break space.

It loses a "no" too. If Di consents and is on a signed-off page, `13,Di Fox ,no` gives `added` and
`withdrawn` 13 and reopens nothing. Her signature is then released with 200.

### For the owner to decide
These follow the tickets or README.md, but could hurt someone. The worst come first.
1. **Should a "no" that finds nobody stand out?** If it doesn't find its student, it adds a second
   record and is listed in `withdrawn`, while the first record still consents and can be printed.
   README.md warns only of the "yes" that misses a withdrawal, which the owner has accepted. Names
   that look the same can differ, as Zoé does with a combined or a separate accent.
2. **Should a load say that it found no consent column?** `school_id,name,photo consent | 2,Bo,no`
   gets 200, and Bo still consents. The answer is that of a sheet with no changes. A first column
   headed `consent` is also missed after two byte order marks.
3. **Does the office ever reuse a school id?** If 1 is Ann, who consents, the row `1,Zed,` gives only
   `renamed` 1. Zed then has Ann's record and consent, though nobody asked his family.
4. **Should `remove_missing` refuse a sheet with no students, or one that removes most of them?**
   (Open in NOTES.md.) A sheet with other school ids removed all 5,000 students, which can't be undone.
5. **Should someone who has left, but is still pictured, be short?** (Open in NOTES.md.) Bo left, and
   was taken off a recalled page. He then held up its release, and neither a load nor `DELETE` would
   remove him until that release. So README.md's "untag them and load again" doesn't work here. Its
   other way, a minimum of 0, does.
6. **Should a withdrawal get through when memory is full?** With `STET_MEMORY=128M` and 1,000 pages of
   the same 1,000 students, the 89th withdrawal got 507. The largest load of "no"s got 507 with 512M,
   and 503 on one busy core while another write waited. Neither load saved anything.
7. **Should the server start on a journal that was cut short after a crash?** It logs the cut and
   starts, and a student whose withdrawal had got 200 consents again. After a clean stop it refuses
   to start, which is safer than README.md says.
8. **Should removing a student erase their withdrawal from pages' histories?** Each page that it
   reopened still gives their `id`, who recorded it and when, as rule 7 asks. Their name was also
   still in the store's files just after the removal.

### What else was tried, with no bug found
- 4,200 random steps against a separate model, with signatures of 1, 2 and 3 pages: loads, their dry
  runs and repeats, removals, edits, releases, recalls and kills.
- 30 spellings of a load's options, odd quotes, line ends and encodings, sheets of 2,000,000 and
  2,000,001 bytes, an upload that was cut short, huge numbers in paths, and paging both histories.
- Odd values of `version`. A withdrawal was refused only when that held an object with a repeated key.
- An editor and a stranger on each adviser's route, and a token revoked during its request.
- Idempotency keys that were reused, shared with a dry run, or sent six times at once.
- 100 races between a release, a tag, and a load that withdraws and removes. 30 kills around a load
  that replaces 5,000 students, each of which left all of it or none.
- A second server on the same data, data behind a link, and a journal replaced while in use.
- 5,000 students on 1,000 released pages of 1,000 tags. Withdrawing them all took 8 s and 1.2 GB, and
  a restart then took 3 s.

## 2027-01-07, of 84498d7
No new bug was found. The code hasn't changed since the review above, so its bug is still there. This
one looked elsewhere, and everything below was seen in the built server.

### For the owner to decide
None of these breaks a ticket, but each could hurt someone. The worst come first.
1. **Should a sheet with no students be refused, even without `remove_missing`?** An ordinary slip
   makes one. Sending it by curl's `-d @sheet.csv`, in place of `--data-binary`, drops its line ends,
   so all of it is read as a header. `school_id,name,consent | 1,Ann,yes | 2,Bo,no | 3,Cy,yes` then
   got 200, Bo still consented, and his page was released. With `remove_missing` it also removed Ann
   and Cy. The only signs are in `not_listed` and `removed`. (Partly open in NOTES.md.)
2. **Should a line break in a column that we ignore be refused, or reported?** Two stray quotes there,
   such as ditto marks typed into the file, hide the rows between them. With
   `school_id,name,consent,class | 3,Cy,yes,9B | 1,Ann,yes," | 2,Bo,no,"` the load got 200, Bo was in
   `not_listed` and still consented, and his page was released. That's valid CSV, and a spreadsheet
   would have escaped those quotes.
3. **Should a second withdrawal stop a grant that's on its way?** Ann is withdrawn at version 2, and
   rivera is typing in a newer "yes". Her family withdraws again, and okafor gets 200 for that, but it
   changes nothing. rivera's grant with `version` 2 then gets 200, and her history has no sign of
   okafor's withdrawal.
4. **Should other writes refuse a query parameter too?** `POST /signatures/1/release?dry_run=true`
   really releases, which also fixes the size of a signature for good. The consent route ignores
   `dry_run` too. An adviser who has used it for a load may well try it there.
5. **Should a load say when a "no" replaces a grant that an adviser made by hand?** Bo's sheet said
   "no", his family then consented, and his page was released. Loading the same sheet again withdrew
   him and recalled the page. It's the safe way round, but it happens at each load until the office
   catches up, and looks just like a new "no".
6. **Is any data in use from before 810f25d?** If a recalled page was edited under such a build, the
   desk doesn't know who the printer has on it. After the upgrade, Bo's `recalled_pages` was empty
   and he could be removed, against rules 8 and 9. Only that commit's message gives this limit.
7. **Should an editor's quota cover the replies that are kept for an `Idempotency-Key`?** With
   `STET_MEMORY=512M`, about 1,800 keyed edits of a full page took half of memory. With 128M, one
   editor filled it within their quota, by 97,410 edits of which 22,663 had keys. Another editor then
   got 507, even once the first was revoked, until a restart. Withdrawals still got through.
8. **Should the log name editors?** It names an adviser, but shows an editor as an alias such as
   `sum:7f0cd0496cc0940d`, which isn't in `GET /editors`. Nothing else records who retitled or removed
   a spread.

### What else was tried, with no bug found
- 28,000 random requests from six callers at once, which also changed the budget, the size of a
  signature and the spreads. After a kill, each page's history matched the replies, and the recalls
  and `recalled_pages` matched the histories.
- Data that the builds f02afe7 and b0ed472 wrote, with their tokens and idempotency keys. Going back
  to either was refused once a school id was saved, and lost nothing.
- 25 copies of the data folder during writes, each of which opened with every earlier withdrawal. Each
  of its files missing, empty or with a bit flipped, which lost nothing or stopped the start.
- Six kills while the journal was being rewritten, SIGTERM during a load of 4,828 withdrawals, and a
  client that hung up on that load and retried it.
- A limit on file size, in place of a full disk. 36 withdrawals got through after edits were refused,
  the next got 507 and saved nothing, and the server recovered once there was room.
- 1,000 recalled pages of 1,000 tags, all since edited. Each request that was timed took under 0.1 s,
  and 160 withdrawals beside 32 busy readers all got 200.
- Sheets that were joined, titled, gzipped, in UTF-16 or in a form, and 2 MB of commas, quotes or spaces.
- Invisible and longest names, odd searches, paths and JSON, and nine forms of `ADVISER_TOKENS`.
- A token sent as a field's name, a header, a query or a cell, which reached neither the log nor the
  disk. 3,000 wrong tokens, a repeated `POST /editors`, and README.md's example.
