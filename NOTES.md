# Notes

README.md explains the words that these rules use.

## Rules that must always hold
1. My class gets one edition, never a mix.
2. Each of my students has a copy in the plan, or the plan says exactly how many are missing. No
   copy is promised twice.
3. A book that's still on loan is never on a transfer list, and is never transferred.
4. We're never told to buy an edition that's out of print.
5. Trading never leaves the district worse off than each school buying alone, as long as the plan is
   free to choose the editions. Fewer students without a book counts as better, even if it costs more.
6. No book appears or vanishes without a record, and no record is edited or removed. Nothing is
   recorded twice by a retry that has an idempotency key, however late it comes.
7. A teacher sees and changes only the books and classes of their own school.
8. When I name a title to assign or free, no class of another title changes.
9. A request to assign editions, free them or cancel a record is refused unless it's wholly understood.
   If one of those is refused, or a change to a class is, nothing changes.
10. Once I've revoked or replaced a token, it can't start a write, or finish one that was waiting for
    its body or for a plan.
11. A cancelled record has no effect on any count, rate or estimate.
12. Once a class has returned as many books of a wear as were expected of it, no more of those are
    counted on. A loan that begins once it holds none of that wear is a new one.
13. No more copies of an edition are awaited than its pool holds, so the margin is never spent. No class
    buys or goes short while that pool has a copy left.
14. A class that's moved is still the same class, and is in a year's plan just once, at its new school.
15. Carrying out one transfer or purchase of an assigned plan never changes another.
16. Writing off a book changes no return rate in a forecast or plan for which it's overdue.

## Other rules

### Requests
- Money is in one currency, with two places. A price is at most 10,000, a class has at most 10,000
  students, a name has at most 200 characters, and one request records at most 100,000 copies.
- Names of classes, schools and titles are compared exactly, so "7A", "7a" and "7A " are three classes.
- An idempotency key is its account's own, and a blank one gets 400. A request that's refused doesn't
  use it up. A retry has the same method, address and body, byte for byte. It gets the first reply even
  if that record has since been cancelled, or the request would now be refused.
- A request to assign or free editions gets 400 if it has `title_id` twice in the address, or twice in
  the body, even if they agree. Any whole number counts as an id, so 0 gets 404.
- A `?` with no names after it counts as nothing after the path, and a body of `{}` may have spaces in it.
- A cancellation with a bad body or address gets 400 whether or not the record exists or could be
  cancelled.
- Records and classes are numbered across the district. Gaps in their ids may show a teacher how busy
  other schools are, though not what they hold.
- `/healthz` says only that the server is running, so it gives 200 while the database is down.

### Classes and loans
- Any edition of a title will do for a class, at any wear short of worn out. Classes in one school may
  get different editions. A room that mixes editions is entered as one class for each.
- A class can't be entered until its title has an edition, or deleted once it has been handed books,
  even if that hand-out was cancelled.
- A class's first hand-out fixes its edition, and a hand-out of another is refused.
- Cancelling never frees a class's edition. If it puts books on loan to a class that has no edition,
  the class gets theirs.
- A class may be handed more copies than it has students. The spares stay on loan.
- A book may come back less worn than it went out.

### Estimates
- The starting return rates are 97% of the books handed out new, 92% of good, 80% of fair and 50% of
  poor. A title's rates blend that guess, which counts as 100 loans, with the history of its classes
  that have no books left on loan, and of those whose books are overdue.
- An overdue book stays on loan, and can still be returned. A forecast for two years ahead takes today's
  loans for overdue, so its rates can differ from next year's.
- Of each class and wear, a forecast or a plan expects back the lesser of these, and never less than
  nothing: the copies still on loan times the rate, or all that were handed out times the rate, less
  those returned. These are added up for each school and edition, and only then rounded down.
- An estimate counts only the edition that the class now holds, and goes by the wear that the books went
  out with. It counts only the records since the class last held none of that wear, as if cancelled ones
  had never been made, though the earlier ones still count in the rates. A count that goes below none,
  as when a hand-out is cancelled after some of it came back, doesn't end a loan.

### Plans
- A class draws on its school's returns, its school's shelf, other schools' shelves and the pool, in
  that order, and only then buys or goes short. So a school's own classes get its copies before any
  class that's ahead of them in line.
- A plan counts every shelf copy, and holds none back for this year's classes. It keeps no margin on the
  returns that a school's own classes need, and may send its shelf away while they count on those.
- Unless a title pools its returns, they count only at the school that lent them. So its plan in spring
  can ask for more purchases than one made once the books are back.
- If a title pools, each edition's pool is the schools' spare returns less the margin, and never less
  than nothing. A school's spare returns are those that it expects, less what its own classes of that
  edition still need, even if it has no class that year. The margin is `margin_percent` of all that the
  district expects back of the edition, rounded up once.
- An edition that's out of print can be awaited. Changing a title's settings changes no class, so one
  that was assigned such an edition on the strength of the pool may then be short.
- Of the schools with copies to spare, the one that was entered first sends first, however few it has.
  Transfers are listed by edition, then by sender and then by receiver, each in order of id.
- A free class with no students gets the cheapest edition in print, or the newest if none is.
- A class keeps an assigned edition that goes out of print, and is reported short, until the office
  frees it.
- Posting the assignments makes the plan again, so it differs from the one last shown only if the
  data has changed. It gets 409 and changes nothing if, while the plan is made, one of its classes is
  deleted, freed or given an edition other than the plan's. One that's only moved meanwhile gets the
  plan's edition, as if it had moved just afterwards.
- A plan counts as assigned while each class of the title has an edition. Anything but its own transfers
  and deliveries can still change its lists, such as a return, a new class or a transfer that it doesn't
  list.
- A school buying alone picks its own best editions, apart from books that are already handed out. So
  the savings are those still to be made from today's counts, and are negative if the assigned editions
  cost more than that, or if trading spends more to leave fewer students short.
