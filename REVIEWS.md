# Reviews

## 2027-01-08, at be2201c

### What was tried
All of it ran against the built server, on Postgres. Only what's listed below went wrong.
- 400 drawn histories of receipts, hand-outs, returns, write-offs, cancellations, moves and keyed
  retries, with and without a pool. A separate model agreed with each status, rate and estimate, and
  with each plan's totals, together and alone, which it found by trying every choice of editions.
- 60 larger districts whose books were known to fit exactly, of up to 1,000 classes and 8 editions.
  Two left one student short, and none bought a book.
- Odd ids, names, prices, bodies and pages, strangers, and teachers of another school.
- 8,000 moves, renames, loans, cancellations, plans and assignments from 16 callers at once. Postgres
  logged some deadlocks, and one request got 503. No book or class was lost or doubled.
- A kill during keyed hand-outs and moves, and then a restart and a retry of all 2,000. Each hand-out
  was recorded once.
- Plans of up to 80,000 classes, and assigning 45,000 while books were being returned.

### Bugs
**1. With two editions out of print, the last class gets the scarce copies, and the first gets none.**
- Input: Algebra has edition 1 at 50.00 and edition 2 at 60.00, both out of print. North has 30 good
  copies of edition 1, and nobody has edition 2. North's 7A is entered, and then its 7B, each of 30 in
  2027, with no edition. Send `GET /plans/2027`.
- Right answer: 7A gets the 30 copies, and 7B is short by 30. NOTES.md says that if there are too few
  copies, the classes that were entered earliest come first. That plan ties with the one given on
  shortage, money, copies awaited, transfers and newer editions, so no other aim is against it.
- What it did: 7B gets the 30 copies. 7A gets edition 2, and is short by 30. If Algebra has only
  edition 1, or North has 40 copies, 7A does come first.
- It's the same between schools. With 7A at North, 7B at South and the copies at East, entered in that
  order, the transfer goes to South, and North's class is short by 30.
- It's the same after a move, against the ticket's "it counts as entered when it first was". With 7A at
  North, and 7B and the copies at South, move 7A to South. 7B keeps the copies, and 7A is short by 30.

### For the owner to decide
Each was seen, and follows a rule or a gap that README.md or NOTES.md gives.
1. **Moving a class in mid-year makes the next plan buy too much.** A class that holds books gets 409,
   and NOTES.md suggests a return, a transfer, the move and a new hand-out. After those, a class of 2026
   that holds 100 good copies is expected to bring back 84, not 92. For fair it's 60, not 80, and for
   poor 0, not 50. So the plan for a class of 100 buys 100 copies, for 5000.00, where 50 would do.
   Should a class's books move with it?
2. **A plan can show savings that come only from leaving students without books.** Edition 1 is out of
   print, and edition 2 costs 60.00. A teacher hands one copy of edition 1 to next year's class of 30,
   and cancels that. The class keeps edition 1, so the plan leaves 29 short, and shows savings of
   1800.00. Only `short` and `short_alone` give it away. Losing 5 of the 30 copies that were assigned to a
   class gives the same savings, with 5 short. Should a plan point out a class that ought to be freed?
3. **A moved class can lose its place in line.** README.md says that it keeps it, but transfers go by
   school first. North's 7A and 7B, of 30 each, need East's 30 copies of the only edition, which is out
   of print. 7A gets them. Once it's moved to South, 7B gets them and 7A is short by 30. That fits
   NOTES.md. Is it what the ticket meant?
4. **A wrong write-off can't be undone once its class has moved.** Writing off all 30 of a class's good
   copies lets it move, and lowers the title's rate from 920 to 707 for every school. Cancelling gets
   409, even for the office, unless the class moves back.
5. **Some large districts take far longer than README.md suggests.** With 10 titles in 500 schools, a plan
   took 4 s for 10 classes of each title and school, with three editions. For 16 classes, with four
   editions, it took 97 s of the 120 that it's allowed. One title at a time took 11 s. With 300 schools,
   15 classes, four editions and pooling, it took 60 s.
6. **The savings can be a little too high beyond ten classes or three editions.** A district of one
   school, with 16 classes and four editions, showed savings of 120.00 with nobody to trade with.
