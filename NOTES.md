# Notes

## Rules that must always hold
1. Only an adviser signs off on a page, releases a signature, records consent, or sets the budget
   and the minimums.
2. A signature goes to the printer whole, and only when every page in it is finished and signed off
   just as it stands.
3. No page that's finished, signed off or released shows a student who doesn't consent.
4. Withdrawing consent reopens every page that shows the student, and no other. Nothing else that's
   done to the roster, the settings, the editors or the spreads changes a page.
5. A released page never reopens or changes without a recall flag, which stays until its signature is
   released again. A student's recalled pages are those that showed them when they were last
   released, however those pages have been edited since.
6. Nothing is released while a consenting student is below their minimum, and the refusal says
   exactly who is short.
7. No page lies outside the page budget, even one that only the printer still has.
8. Every change to a page is in its history, and a signoff's entry shows exactly what was signed off.
   While a student is on the roster, every change to their consent is in their history, whose newest
   entry is their consent now. Each entry says who really made it and when, and is never rewritten.
9. A student who is tagged on a page, or on the printer's copy of one, is on the roster, so their
   consent can always be withdrawn.
10. A withdrawal is only ever replaced by a grant that names its `consent_version`, and so never by a
    load. No `version` in its body ever gets a withdrawal refused.
11. No two students on the roster share a school id.
12. A load of a sheet, with any removals, happens whole or not at all, even in a crash. If nothing
    has changed since its dry run, it does exactly what that said. Loading the same sheet again
    straight away changes nothing.
13. A load removes nobody unless it's asked to, and never anyone who is in the sheet, has no school
    id, or whose consent is withdrawn.
14. A load that's accepted has at least one student, and never passes over a heading with "consent"
    in it unless it has a `consent` column.
15. A load never adds a student whose name, apart from spaces around it, is that of a student who
    has no school id.
16. A write whose query has a parameter that it doesn't take changes nothing.

## Other rules
The owner has decided these:
- An appearance is one page that's tagged with the student now, even a draft that can't yet be
  finished. Two photos on a page count once, and a photo that's tagged on both pages of a spread
  counts twice.
- Consent that was never recorded isn't consent. Such a student may be tagged on a draft, but that
  page can't be finished.
- Any student who is short holds up the release that would end a recall, even if they have nothing to
  do with it.
- An adviser may do an editor's work, and may then sign off on it. Any editor may edit or clear any
  page that isn't released.
- After a withdrawal, an editor can untag the student and keep the same content. It's the adviser's
  signoff that checks that the photo is gone.
- A student's `consent_version` counts the decisions that have changed their consent, from 0. It's in
  the roster and in each reply about one student. A grant whose `version` isn't a whole number gets
  400.
- In data from before consent had a history, a student's recorded decision is their version 1 and
  their only entry. Signoffs from that time have no `content` or `students`.
- Each decision in a sheet has the effect that it would have alone, in the sheet's order. So a page
  gets one entry for each of its students who is withdrawn.
- A sheet that has one of our columns twice, even as `consent` and `Consent`, is refused. A sheet with
  no students is refused as that, whatever is wrong with its headings.

The rest are the builder's:
- A new book has a budget of 0, so nothing can be laid out until an adviser sets one.
- The budget is a whole number of signatures. It can't be cut past a spread, a laid-out page, or a
  page that has ever been released. The size of a signature is fixed from the first release.
- A page that's meant to be blank still has to be laid out, finished and signed off.
- A page can be laid out only once its spread is started, and a spread removed only once its pages
  are cleared. A spread's title is a working label, which isn't printed and needs no signoff.
- An adviser may reopen a released page, as when someone turns out to be untagged. While a page is
  recalled, the rest of its signature stays released, and needs no new signoff.
- A change that leaves a student short isn't refused, and recalls nothing. It blocks later releases.
- Recording the same decision on consent again changes nothing, not even who recorded it.
- A withdrawal doesn't reopen a recalled page that the student has already been taken off.
- A school id can be changed, but not taken away.
- A sheet is read as CSV whatever its `Content-Type` says. Its header is its first row that isn't
  empty. A row is empty only if the columns that we ignore are too, and then it may have any number
  of cells. Tabs and no-break spaces count as spaces.
- A row is `repeated` even if the earlier row with its school id is bad too.
- A `?` with nothing after it isn't a query parameter. A write that takes none refuses one before it
  looks at the values in its path or at its body, so that's a 400 even where it would be a 404.
- The log says who tried each write, but not what was in its URL. Once they're saved, it names each
  decision on consent, release, reopened page, removed student and revoked editor, by id or number.
  That includes a decision that changes nothing. A load logs its removals, and then each `yes` and
  `no` that isn't held. A dry run logs neither.
- Limits: 1,000 pages, 64 to a signature, 5,000 students, 1,000 editors, 1,000 tags and 10,000 bytes
  of content on a page, a minimum of 1,000, 200 characters in a name or a title and 1,000 in a note,
  and 100,000 changes to pages for each editor's token.
