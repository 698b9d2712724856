# Notes

## Open questions
- **May a class hold two editions today?** The spec says that every class receives one, so a second
  edition is refused at hand-out. A room that already mixes editions is entered as one class for each.
- **May a plan count on books that are still on loan?** It counts on the estimated returns, but only
  at the school that lent them. So a plan made in spring can ask for more purchases than one made
  once the books are back. Order late.
- **What does a transfer cost?** The spec gives no figure, so it's taken to be free. A plan will move
  many books to save buying one.

## Rules that must always hold
1. My class gets one edition, never a mix.
2. Each of my students has a copy in the plan, or the plan says exactly how many are missing. No
   copy is promised twice.
3. A book that's still on loan is never on a transfer list, and is never transferred.
4. We're never told to buy an edition that's out of print.
5. Trading never leaves the district worse off than each school buying alone, as long as the plan is
   free to choose the editions.
6. No book appears or vanishes without a record, and nothing is recorded twice by a retry.
7. A teacher sees and changes only the books and classes of their own school.
