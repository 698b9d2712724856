# Reviews

The two reviews of 2027-01-08 are closed. Their bugs are fixed, and the owner has settled their questions.
README.md and NOTES.md say what holds today.

## 2027-01-08, at be2201c

### What was tried
All of it ran against the built server, on Postgres. Only what's listed below went wrong.
- 400 drawn histories of receipts, hand-outs, returns, write-offs, cancellations, moves and keyed
  retries, with and without a pool. A separate model agreed with each status, rate and estimate, and
  with each plan's totals, together and alone, which it found by trying every choice of editions.
- 60 larger districts whose books were known to fit exactly, of up to 1,000 classes and 8 editions.
  Two left one student short, and none bought a book.
- Odd ids, names, prices, bodies and pages, strangers, and teachers of another school.
- 8,000 moves, renames, loans, cancellations, plans and assignments from 16 callers at once. Postgres
  logged some deadlocks, and one request got 503. No book or class was lost or doubled.
- A kill during keyed hand-outs and moves, and then a restart and a retry of all 2,000. Each hand-out
  was recorded once.
- Plans of up to 80,000 classes, and assigning 45,000 while books were being returned.

### Bugs
**1. With two editions out of print, the last class gets the scarce copies, and the first gets none.**
- Input: Algebra has edition 1 at 50.00 and edition 2 at 60.00, both out of print. North has 30 good
  copies of edition 1, and nobody has edition 2. North's 7A is entered, and then its 7B, each of 30 in
  2027, with no edition. Send `GET /plans/2027`.
- Right answer: 7A gets the 30 copies, and 7B is short by 30. NOTES.md says that if there are too few
  copies, the classes that were entered earliest come first. That plan ties with the one given on
  shortage, money, copies awaited, transfers and newer editions, so no other aim is against it.
- What it did: 7B gets the 30 copies. 7A gets edition 2, and is short by 30. If Algebra has only
  edition 1, or North has 40 copies, 7A does come first.
- It's the same between schools. With 7A at North, 7B at South and the copies at East, entered in that
  order, the transfer goes to South, and North's class is short by 30.
- It's the same after a move, against the ticket's "it counts as entered when it first was". With 7A at
  North, and 7B and the copies at South, move 7A to South. 7B keeps the copies, and 7A is short by 30.

### For the owner to decide
Each was seen, and follows a rule or a gap that README.md or NOTES.md gives.
1. **Moving a class in mid-year makes the next plan buy too much.** A class that holds books gets 409,
   and NOTES.md suggests a return, a transfer, the move and a new hand-out. After those, a class of 2026
   that holds 100 good copies is expected to bring back 84, not 92. For fair it's 60, not 80, and for
   poor 0, not 50. So the plan for a class of 100 buys 100 copies, for 5000.00, where 50 would do.
   Should a class's books move with it?
2. **A plan can show savings that come only from leaving students without books.** Edition 1 is out of
   print, and edition 2 costs 60.00. A teacher hands one copy of edition 1 to next year's class of 30,
   and cancels that. The class keeps edition 1, so the plan leaves 29 short, and shows savings of
   1800.00. Only `short` and `short_alone` give it away. Losing 5 of the 30 copies that were assigned to a
   class gives the same savings, with 5 short. Should a plan point out a class that ought to be freed?
3. **A moved class can lose its place in line.** README.md says that it keeps it, but transfers go by
   school first. North's 7A and 7B, of 30 each, need East's 30 copies of the only edition, which is out
   of print. 7A gets them. Once it's moved to South, 7B gets them and 7A is short by 30. That fits
   NOTES.md. Is it what the ticket meant?
4. **A wrong write-off can't be undone once its class has moved.** Writing off all 30 of a class's good
   copies lets it move, and lowers the title's rate from 920 to 707 for every school. Cancelling gets
   409, even for the office, unless the class moves back.
5. **Some large districts take far longer than README.md suggests.** With 10 titles in 500 schools, a plan
   took 4 s for 10 classes of each title and school, with three editions. For 16 classes, with four
   editions, it took 97 s of the 120 that it's allowed. One title at a time took 11 s. With 300 schools,
   15 classes, four editions and pooling, it took 60 s.
6. **The savings can be a little too high beyond ten classes or three editions.** A district of one
   school, with 16 classes and four editions, showed savings of 120.00 with nobody to trade with.

## 2027-01-08, at 550d82f

This one looked where the review above didn't. The code is the same, so that review's bug and its six
questions still stand.

### What was tried
All of it ran against the built server, on Postgres. Only what's listed below went wrong.
- Carrying out an assigned plan a line at a time, and reading it again after a transfer or a delivery.
- Eight years of history, loaded by SQL: 1.1 million records and 180,000 classes, of 40 titles in 100
  schools. A year's plan took 7 s, or 19 before Postgres had statistics. Lists took under 0.1 s.
- Two servers on that database, with eight callers recording keyed returns during eight plans at once,
  assigning and freeing 20,000 classes, and 30 cuts of the database's connections. All 7,397 returns were
  sent again, and each was recorded once. Only the cuts gave any 503.
- Restoring a dump under a running server, three servers starting at once on an empty database, and a
  new `ADMIN_TOKEN`. An upgrade from 56ba7b0 kept its counts, tokens and keys, and that build then
  wouldn't start, as README.md says.
- 400 districts of 12 to 40 classes, some as large as a whole grade, against the least that could be
  bought. 371 bought just that, and the rest at most 8 copies more. Assigning changed none of the plans.
- Every list in pages of one to three, the office's `after` in a teacher's hands, odd idempotency keys,
  and keys on the writes that aren't records.

### Bugs
**1. Recording one transfer of an assigned plan reroutes the others.**
- Input: Algebra has one edition, out of print. The schools are A, B, X, Y and Z, entered in that order.
  A has 50 good copies and B has 40. X, Y and Z each have a class of 30 in 2027. Post the assignments.
  The plan lists A to X 30, A to Y 20, B to Y 10 and B to Z 30. Record the first of those, just as it's
  listed, and send `GET /plans/2027` again.
- Right answer: the other three lines, as they were. README.md says that once the assignments are
  posted, "the lists shrink as transfers and deliveries are recorded". Nothing else has changed, and
  those lines still serve every student with the fewest copies moved.
- What it did: B to Y 30, B to Z 10 and A to Z 20. One line has tripled, one is new, and A to Y is gone,
  though nobody sent it. Only the total has shrunk, and each list is right if it's followed alone.
- The harm: if A goes on with the first list and B follows the second, all their transfers get 201. Y
  then has 50 copies and Z has 10, and the next plan has to move 20 of them again.
- It's common. In 28 of 40 drawn districts of 30 schools, recording the first transfer added a line or
  raised one. In the worst, 21 of the other 25 lines changed. Recording a delivery changed no other line.

### For the owner to decide
Each was seen, and follows a rule or a gap that README.md or NOTES.md gives. Copies are good, at 50.00.
1. **Books that never come back raise the return rate, unless they're written off.** Ten classes of 2025
   are handed 30 each. Five return all, and five return 20. Only the first five count, so the rate rises
   from 920 to 968. With 250 on loan for 2026 and 250 students in 2027, the plan buys 8. If the missing 50
   are written off, the rate is 855 and it buys 37. Should an overdue loan count against the rate?
2. **A clerk who has left can keep the office's rights, under a colleague's name.** Ann issues Bob's
   token and keeps it, and then her own is revoked. She can still write off a shelf, and the record names
   Bob. His old token stops working, but no route shows who issued the new one. Should only the admin
   issue the office's tokens?
3. **Two years' plans can promise the same books.** North has 30 copies, out of print, and a class of 30
   in 2026 that hasn't been handed them yet. South has a class of 30 in 2027. The plan for 2026 gives them
   to North's class, and the plan for 2027 sends them to South, with no warning. Once that's recorded,
   the plan for 2026 asks for them back.
4. **A plan two years ahead counts on none of today's loans.** North lends its 100 copies for 2026, and has
   100 students in each of 2027 and 2028. The plan for 2027 buys 8, and the plan for 2028 buys all 100,
   for 5000.00. Should it warn of that?
5. **Cancelling part of a record cancels all of it.** `{"copies":2}`, sent to cancel a hand-out of 30, gets
   201 and takes all 30 off the loan. That can't be cancelled in turn. Should such a body get 400?
6. **A class's spare copies are hidden from the plan.** A class of 60 holds 60, and is split into two of
   30. The plan buys 30, for 1500.00, and shows the first class with 30 in hand and no sign of the rest.
7. **A school can be left short by sending its shelf away.** North needs 92 of an edition that's out of
   print, and expects 92 of its 100 loans back, so the plan sends its 30 shelf copies to South. When 88
   come back, North is short by 4. Should a school's own returns have a margin too?
