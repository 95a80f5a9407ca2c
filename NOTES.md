# Notes

## Open questions about the spec
- **Is the minimum one number, or one for each student?** Both work: the book has a minimum, and an
  adviser may give a student their own.
- **What is one appearance?** One page that's tagged with the student, finished or not. Two photos
  on a page count once, and a photo that's tagged on both pages of a spread counts twice.
- **What about a student whose consent was never recorded?** They count as not consenting. They may
  be tagged on a draft, so that tags can always tell the truth, but that page can't be finished.
- **What ends a recall?** Only releasing the page's signature again, under all the usual conditions.
  Fixing the page or granting consent again doesn't, since the printer may have pulled its copy.
- **May an adviser do an editor's work?** Yes, and may then sign off on it, so that a recalled page
  can be fixed when no editor is around.

## Rules that must always hold
1. Only an adviser signs off on a page, releases a signature, records consent, or sets the budget
   and the minimums.
2. A signature goes to the printer whole, and only when every page in it is finished and signed off
   just as it stands.
3. No page that's finished, signed off or released shows a student who doesn't consent.
4. Withdrawing consent reopens every page that shows the student, and no other. A released page
   never reopens or changes without a recall flag, which stays until it's released again.
5. Nothing is released while a consenting student is below their minimum, and the refusal says
   exactly who is short.
6. No page lies outside the page budget.
7. Every change to a page is in its history, which is never rewritten.
