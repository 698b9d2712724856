# Notes

## Open questions
- Has a class "held none" when its records, without the cancelled ones, go below none? Say it's handed
  100, returns 90 and is handed 105, and then the first hand-out is cancelled. We take that for one loan,
  put right, so the 90 still count and 6 of its 15 are expected back. Starting afresh would expect 13, and
  could count on books against rule 12.

## Rules that must always hold
1. My class gets one edition, never a mix.
2. Each of my students has a copy in the plan, or the plan says exactly how many are missing. No
   copy is promised twice.
3. A book that's still on loan is never on a transfer list, and is never transferred.
4. We're never told to buy an edition that's out of print.
5. Trading never leaves the district worse off than each school buying alone, as long as the plan is
   free to choose the editions. Fewer students without a book counts as better, even if it costs more.
6. No book appears or vanishes without a record, and nothing is recorded twice by a retry that
   has an idempotency key, however late it comes.
7. A teacher sees and changes only the books and classes of their own school.
8. When I name a title to assign or free, no class of another title changes.
9. A request to assign or free editions (`/plans/:year/assignments`) that isn't wholly understood is
   refused, and changes nothing.
10. Once I've revoked or replaced a token, it can't start a write, or finish one that was waiting for
    its body or for a plan.
11. A cancelled record has no effect on any count, rate or estimate, and no record is edited or
    removed.
12. Once a class has returned as many books of a wear as were expected of it, no more of those are
    counted on. A loan that begins once it holds none of that wear is a new one.
13. No more copies of an edition are awaited than its pool holds, so no returning book is promised
    twice, and the margin is never spent.
14. No class buys or goes short while its edition's pool has a copy left.
15. A class that's moved is still the same class, and is in a year's plan just once, at its new school.
16. A change to a class that's refused leaves all of it as it was.
17. Carrying out one line of an assigned plan never changes another transfer or purchase.
18. Writing off a book changes no return rate in a forecast or plan for which it's overdue.
19. A cancellation that isn't wholly understood is refused, and changes nothing.

## Other rules
- Any edition of a title will do for a class, at any wear short of worn out. Classes in one school may
  get different editions.
- A second edition is refused at hand-out. A room that mixes editions is entered as one class for each.
- Books are counted in piles, and lent to a class. No student or single copy is recorded.
- Any teacher may record for any class at their school, and may add any number of records.
- Any clerk may issue any token but the admin's.
- Names are compared exactly, so "7A", "7a" and "7A " are three classes. So it is with schools and
  titles.
- Only the assignments and cancellations refuse an unknown name in the address.
- `/healthz` says only that the server is running, so it gives 200 while the database is down.
- A class's first hand-out fixes its edition. Only the office can change it, and only while the class
  holds no books.
- Only the office can move a class to another school, and only while it holds no books. It keeps its
  edition, and adds no record. No shelf, return rate or other class changes.
- A moved class's earlier records stay with the school where they were made, for that school's teachers
  to see. They can't be cancelled unless the class moves back.
- A move or a rename gets 409 with `name_taken` if the class would share its name with another of that
  school, title and year.
- A class may be handed more copies than it has students. The spares stay on loan.
- A class can't be entered until its title has an edition, or deleted once it has been handed books,
  even if that hand-out was cancelled.
- A book may come back less worn than it went out.
- A class's hand-out, return or write-off is undone by cancelling the whole of it. Any other mistake is
  put right by another record, such as a receipt.
- Whoever could have made a record may cancel it, so a teacher may cancel one that a colleague or the
  office made for a class at their school.
- A cancellation's `{}` may have spaces in it, and a `?` with no names after it counts as nothing. A bad
  body or address gets its 400 whether or not the record exists or could be cancelled. An idempotency key
  that has been used is looked at first, so a retry still gets its first reply.
- Cancelling never frees a class's edition. If it puts books on loan to a class that has no edition,
  the class gets theirs.
- The starting return rates are 97% of the books handed out new, 92% of good, 80% of fair and 50% of
  poor. A plan keeps no margin on the returns that a school's own classes need, and may send its shelf
  away while they count on those.
- A title's return rates blend the starting guess, which counts as 100 loans, with the history of its
  classes that have no books left on loan, and of those whose books are overdue.
- For a year's forecast or plan, a book is overdue if it's on loan to a class from before the previous
  year. It counts in the rates as not having come back, so they can differ from one year's forecast to
  another's. It stays on loan, and can still be returned. A forecast for two years ahead takes today's
  loans for overdue.
- Of each class and wear, a forecast or a plan expects back the lesser of these, and never less than
  nothing: the copies still on loan times the rate, or all that were handed out times the rate, less
  those returned. It counts only the edition that the class now holds, and goes by the wear that the
  books went out with. It counts only the records since the class last held none of that wear, as if
  cancelled ones had never been made, though the earlier ones still count in the rates. These are added
  up for each school and edition, and only then rounded down.
- Only loans to the previous year's classes are expected back. Older ones aren't counted on.
- Unless a title pools its returns, they count only at the school that lent them. So its plan in spring
  can ask for more purchases than one made once the books are back.
- If a title pools, each edition's pool is the schools' spare returns less the margin, and never less
  than nothing. A school's spare returns are those that it expects, less what its own classes of that
  edition still need, even if it has no class that year. The margin is `margin_percent` of all that the
  district expects back of the edition, rounded up once.
- A class draws on its school's returns, its school's shelf, other schools' shelves and the pool, in
  that order, and only then buys or goes short. Copies from the pool are awaited, even if they're out of
  print. Nobody is asked to send one, and a school buying alone awaits none.
- A plan would rather await a copy than buy one, and would rather transfer any number than await one.
- Turning pooling on never leaves more students short, or as many at a higher cost.
- Changing a title's settings changes no class, so one that was assigned an out-of-print edition on the
  strength of the pool may then be short. A body of `{}` gets 200 and changes nothing.
- A plan counts every shelf copy, and holds none back for this year's classes.
- Transfers cost nothing, so a plan will move many books to save buying one.
- Of the schools with copies to spare, the one that was entered first sends first, however few it has.
  Transfers are listed by edition, then by sender and then by receiver, each in order of id.
- A plan counts as assigned while each class of the title has an edition. Anything but its own transfers
  and deliveries can still change its lines, such as a return, a new class or a transfer that it doesn't
  list.
- Fewer students without a book is better, even if it costs more. A school may give its out-of-print
  copies to a class that's tied to them, and buy new ones.
- If there are too few copies, a school's own classes come first, and then those that are first in line.
  That goes for transfers and for the pool. The line goes by school and then by class, each in the order
  entered. A moved class takes its place at its new school, as entered when it first was.
- Place in line only decides between plans that tie on shortage, money, copies awaited and copies
  transferred. So a later class is served first if that moves fewer books.
- A free class with no students gets the cheapest edition in print, or the newest if none is.
- A class keeps an assigned edition that goes out of print, and is reported short, until the office
  frees it.
- Posting the assignments makes the plan again, so it differs from the one last shown only if the
  data has changed. It gets 409 and changes nothing if, while the plan is made, one of its classes is
  deleted, freed or given an edition other than the plan's. One that's only moved meanwhile gets the
  plan's edition, as if it had moved just afterwards.
- A request to assign or free editions gets 400 if it has `title_id` twice in the address, or twice in
  the body, even if they agree. Any whole number counts as an id, so 0 gets 404. A `?` with no names
  after it counts as nothing after the path.
- A school buying alone picks its own best editions, apart from books that are already handed out. So
  the savings are those still to be made from today's counts, and are negative if the assigned editions
  cost more than that, or if trading spends more to leave fewer students short.
- An idempotency key is its account's own, and a blank one gets 400. A request that's refused
  doesn't use it up. A retry has the same method, address and body, byte for byte, and gets the first
  reply even if that record has since been cancelled.
- Records and classes are numbered across the district. Gaps in their ids may show a teacher how busy
  other schools are, though not what they hold.
- Money is in one currency, with two places. A price is at most 10,000, a class has at most 10,000
  students, and one request records at most 100,000 copies.
