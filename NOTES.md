# Notes

## Open questions about the spec
- **Is the minimum one number, or one for each student?** Both work: the book has a minimum, and an
  adviser may give a student their own.
- **What is one appearance?** One page that's tagged with the student, finished or not. Two photos
  on a page count once, and a photo that's tagged on both pages of a spread counts twice. Even a
  draft that can't be finished, for want of someone's consent, counts. Counting only finished pages
  would be stricter, but would hold up the first signature until most of the book is done.
- **What about a student whose consent was never recorded?** They count as not consenting. They may
  be tagged on a draft, so that tags can always tell the truth, but that page can't be finished.
- **What ends a recall?** Only releasing the page's signature again, under all the usual conditions.
  Fixing the page or granting consent again doesn't, since the printer may have pulled its copy.
- **May an adviser do an editor's work?** Yes, and may then sign off on it, so that a recalled page
  can be fixed when no editor is around.
- **Should a student who is short hold up the fix for a recall?** They do, even if they have nothing
  to do with it, until they're added or their minimum is lowered. The other way is to exempt a
  second release, which would let a book be finished with someone short.
- **Is removing a tag enough after a withdrawal?** Yes. An editor can untag the student and keep the
  same photo, and only the adviser's signoff stops that. The desk could insist on new content, though
  that wouldn't notice a new photo at an old link.
- **Should history keep a page's old content and tags?** It doesn't. Any editor may overwrite or
  clear any page that isn't released, even one that's signed off, and the desk can't bring it back.
- **Should consent have a history?** A student's record keeps only the latest change, with who made
  it and when. A grant names no version, so one that's sent from an old screen replaces a newer
  withdrawal, though the reopened pages stay open. Removing a student removes their record.

## Rules that must always hold
1. Only an adviser signs off on a page, releases a signature, records consent, or sets the budget
   and the minimums.
2. A signature goes to the printer whole, and only when every page in it is finished and signed off
   just as it stands.
3. No page that's finished, signed off or released shows a student who doesn't consent.
4. Withdrawing consent reopens every page that shows the student, and no other. Nothing else that's
   done to the roster, the settings, the editors or the spreads changes a page. A released page
   never reopens or changes without a recall flag, which stays until it's released again.
5. Nothing is released while a consenting student is below their minimum, and the refusal says
   exactly who is short.
6. No page lies outside the page budget, even one that only the printer still has.
7. Every change to a page is in its history, which is never rewritten. Each entry, and each decision
   on consent, says who really made it and when.
8. A student who is tagged on a page, or on the printer's copy of one, is on the roster, so their
   consent can always be withdrawn.
9. A student's recalled pages are those that showed them when they were last released. No edit to
   a recalled page changes that.

## Other rules
- A new book has a budget of 0, so nothing can be laid out until an adviser sets one.
- The budget is a whole number of signatures. It can't be cut past a spread, a laid-out page, or a
  page that has ever been released. The size of a signature is fixed from the first release.
- A page that's meant to be blank still has to be laid out, finished and signed off.
- A page can be laid out only once its spread is started, and a spread removed only once its pages
  are cleared. A spread's title is a working label, which isn't printed and needs no signoff.
- An adviser may reopen a released page, as when someone turns out to be untagged. That flags it for
  recall too.
- While a page is recalled, the rest of its signature stays released, and needs no new signoff.
- A change that leaves a student short isn't refused, and recalls nothing. It blocks later releases.
- Recording the same decision on consent again changes nothing, not even who recorded it.
- A withdrawal doesn't reopen a recalled page that the student has already been taken off. The page
  is still among their `recalled_pages`.
- Every editor and adviser can read the whole book, the roster and each student's consent.
- The log says who tried each write, but not what was in its URL. Once they're saved, it names each
  decision on consent, release, reopened page, removed student and revoked editor, by id or number.
- Limits: 1,000 pages, 64 to a signature, 5,000 students, 1,000 editors, 1,000 tags and 10,000 bytes
  of content on a page, a minimum of 1,000, 200 characters in a name or a title and 1,000 in a note,
  and 100,000 changes to pages for each editor's token.
