# One Edition per Classroom

A school district often has enough textbooks, but they're split among several editions. This HTTP service
tracks them by edition and wear, in Postgres. Teachers record the books that are handed out, returned, worn
out and lost, and the office enters next year's class sizes. The service then makes a *plan*, which gives
each class one edition. It lists the transfers and purchases that this takes, and the savings over each
school buying alone.

## An example

You need Stet, Postgres 14 or later, curl and jq. In a fresh checkout, this starts the server on a
development database, and waits until it's ready.

    stet build
    export ADMIN_TOKEN=a-token-only-for-this-example
    kit/bin/with-database tmp/main 2> server.log &
    curl -s -o /dev/null --retry 60 --retry-delay 1 --retry-connrefused 127.0.0.1:8080/healthz
    api() { curl -sSf "127.0.0.1:8080$1" -H "Authorization: Bearer $ADMIN_TOKEN" ${2:+--json "$2"}; }

North has 20 copies of an edition that's out of print, and South has 12. North hands its copies to this
year's class, and will have a class of 30 next year.

    {
      api /schools '{"name":"North"}'
      api /schools '{"name":"South"}'
      api /titles '{"name":"Algebra"}'
      api /editions '{"title_id":1,"number":1,"price":40,"in_print":false}'
      api /editions '{"title_id":1,"number":2,"price":50,"in_print":true}'
      api /schools/1/receipts '{"edition_id":1,"wear":"good","copies":20}'
      api /schools/2/receipts '{"edition_id":1,"wear":"fair","copies":12}'
      api /classes '{"school_id":1,"title_id":1,"year":2026,"name":"7A","students":20}'
      api /classes/1/handouts '{"edition_id":1,"wear":"good","copies":20}'
      api /classes '{"school_id":1,"title_id":1,"year":2027,"name":"7A","students":30}'
    } > /dev/null

The plan expects 18 of North's copies back, and has South send its 12. Alone, North would have bought 30 of
the new edition. Each answer is shown after a `#`.

    api /plans/2027 | jq -c '.totals, .titles[0].transfers'
    # {"cost":0,"cost_alone":1500,"savings":1500,"short":0,"short_alone":0,"awaited":0}
    # [{"edition_id":1,"from_school_id":2,"to_school_id":1,"copies":12}]

The office accepts the plan's editions by posting the assignments. It records the transfer once the books
have moved, and then none is left on the list.

    api /plans/2027/assignments '{}' | jq -c .
    # {"classes":1}
    api /schools/2/transfers '{"edition_id":1,"wear":"fair","copies":12,"to_school_id":1}' | jq -c '{kind, copies}'
    # {"kind":"transferred","copies":12}
    api /plans/2027 | jq -c '.titles[0].transfers'
    # []
    kill $!

## Words used here

- A *record* says that some copies were received, transferred, handed out, returned or written off.
- A class is *free* while it has no edition, so a plan may choose one. A hand-out or the office gives it one.
- For a year's plan, the books on loan to the previous year's classes are *due*, and a *forecast* estimates
  how many will come back. Those on loan to an earlier class are *overdue*, and aren't counted on.
- A title may *pool* its returns, so that a class can count on books that are due at another school. Such
  a copy is *awaited*. A *margin* of the pool is held back, in case fewer come back than expected.
- A class is *short* by the number of its students for whom the plan has no copy.
- Classes stand in *line* for scarce copies, by school and then by class, each in the order entered.

## Routes

Every caller sends a bearer token. A body is a JSON object. Names in the address follow a `?`, as in
`/classes?year=2027`, and are all optional.
Lists also take `limit` there, and `after` for the last page's `next`. Below, *books* stands for
`edition_id`, `wear` (`new`, `good`, `fair` or `poor`) and `copies`.

| Teachers, for their own school, and the office | In the body | In the address | Notes |
|-|-|-|-|
| `POST /classes/:id/handouts` | books | | |
| `POST /classes/:id/returns` | books, `wear_now` | | `wear` is what they went out with |
| `POST /classes/:id/write-offs`, `/schools/:id/write-offs` | books, `reason` | | The reason is `worn_out` or `lost` |
| `POST /movements/:id/cancellation` | Nothing, or `{}` | Nothing | Undoes a class's hand-out, return or write-off |
| `GET /classes` | | `school_id`, `title_id`, `year` | |
| `GET /shelves` | | `school_id`, `edition_id` | |
| `GET /loans` | | `school_id`, `class_id` | |
| `GET /movements` | | | Every record, with the newest first |
| `GET /schools`, `/titles` | | | The whole district's |
| `GET /editions` | | `title_id` | The whole district's |

| The office | In the body | In the address | Notes |
|-|-|-|-|
| `POST /schools`, `/titles` | `name` | | |
| `PATCH /titles/:id` | Any of `pool_returns`, `margin_percent` | | They begin as `false` and 2. The margin is a whole number from 0 to 100 |
| `POST /editions` | `title_id`, `number`, `price`, `in_print` | | |
| `PATCH /editions/:id` | Any of `price`, `in_print` | | |
| `GET /accounts` | | | |
| `POST /accounts` | `name`, `role`, and a teacher's `school_id` | | The role is `teacher` or `office` |
| `POST`, `DELETE /accounts/:id/token` | | | Issues a new token, or revokes it. The admin, account 1, gets 409: its only token is `ADMIN_TOKEN` |
| `POST /classes` | `school_id`, `title_id`, `year`, `name`, `students` | | The year is the one in which it begins |
| `PATCH /classes/:id` | Any of `school_id`, `name`, `students`, `edition_id` | | A null edition lets the plan choose. Another school moves the class |
| `DELETE /classes/:id` | | | |
| `POST /schools/:id/receipts` | books | | Those that were counted, delivered or found |
| `POST /schools/:id/transfers` | books, `to_school_id` | | |
| `GET /titles/:id/forecasts/:year` | | | The return rates, and what each school can expect back. Overdue books count as not having come back |
| `GET /plans/:year` | | `title_id` | |
| `POST /plans/:year/assignments` | `title_id`, or nothing | `title_id` | Gives the classes the plan's editions |
| `DELETE /plans/:year/assignments` | `title_id`, or nothing | `title_id` | Frees the classes that hold no books, even those set by hand |

`GET /healthz` needs no token.

### Cancelling a record

A cancellation is a new record, of kind `cancelled`, whose `cancels_id` is the old one's id. Both stay in
the list. The copies go back where they came from, at the wear that they had there, and rates and
estimates are as if neither had been made. Only a whole record can be cancelled, so any body but `{}`, or
any name in the address, gets 400 with the code `whole_record_only`, and changes nothing. A record that the
caller can't see gets 404. These get 409, with a `code` that says why, and change nothing:
- `already_cancelled`, or `not_cancellable` for a record of any other kind.
- `not_on_shelf` or `not_on_loan`, if the pile that it put its copies in now has too few.
- `other_edition`, if it would put books on loan to a class that now has another edition.
- `other_school`, if it would put books on loan to a class that has since moved to another school.

### Moving a class

A class that's moved keeps its id and its edition, and takes its place in line at its new school. No books
or records go with it. A school that doesn't exist gets 404. These get 409, and change nothing:
- `books_on_loan`, for a move or a change of edition while the class holds books.
- `name_taken`, for a move or a rename that would give a school two classes of one name, title and year.

### Assigning and freeing editions

To assign or free one title, put its `title_id` in the body, in the address, or in both if they agree.
Only that title's classes change, and the reply counts only those. With nothing after the path, and no
body or `{}`, every title is meant. These two requests change nothing if they're refused:
- 400 for any other name in the body or the address, a `title_id` that's empty, null or not an id, two
  that differ, or a body that isn't a JSON object.
- 404 for a title that doesn't exist.

Apart from those and cancellations, routes ignore a name in the address that they don't take, and a body
if they take none.

### Sending a request again

A receipt, transfer, hand-out, return, write-off or cancellation that its account sends again with the
same `idempotency-key` header gets the first reply, however late. Another such request under that key
gets 409. The keys of other writes last for a day, as do those saved by a build that had no
cancellations, and each request for a token issues a new one.

## A plan

A plan is made afresh from the current counts. It aims for the fewest students without a book, then
the least money, then the fewest copies awaited, and then the fewest transferred. Among plans that tie on
those, the first class in line is short by as few as possible, then the second, and so on.
Last, it prefers newer editions.

For each class, `students` is `in_hand + from_school + transferred + awaited + purchased + short`, where
`from_school` includes the returns that its own school expects. Once the assignments are posted, classes
keep their editions. Recording all or part of a listed transfer or purchase then takes just those copies
off that row, and leaves the other rows as they were.

If a title has `pool_returns`, a class *awaits* the returns that other schools won't need, before it buys
or goes short. A margin is held back for a poor return (NOTES.md has the rule). Nobody is asked to send
an awaited copy, but once it's back on a shelf the next plan can transfer it. The totals have `awaited`,
and each title has two lists, which are empty if it doesn't pool:
- `awaited` has `school_id`, `edition_id` and `copies`, in order of those ids.
- `pools` has `edition_id`, `expected_back`, `spare`, `margin` and `awaited`, for each edition that has
  any expected back, in order of id. The margin is in copies, and may be more than are spare.

The search is exact for up to ten classes of a title with three editions, whether or not it pools, and so
is place in line. Only the classes whose edition it chooses count toward the ten. Beyond that it may miss
the best choice, for the district or for a school alone, and may serve a later class before an earlier one
of another edition. Beyond 24, it chooses editions without regard to the line.

A plan for 50,000 classes, of 10 titles with three editions in 500 schools, took 3 seconds. One for 32,000
classes in 100 very large schools took 20. A title that pools is searched twice, so it takes longer.

## Running it in production

Set `DATABASE_URL`, and a secret `ADMIN_TOKEN` of at least 16 bytes, and run the program itself. `HOST` and
`PORT` default to 127.0.0.1 and 8080, and `HOSTS` lists the names that it answers to. An older build that has
no cancellations won't start on a database that this one has used.

## What's proved, and what's tested

The numbers are those of the rules in NOTES.md.

### Proved

These hold for every plan that's made, whatever the counts and whichever editions the search picks. A
copy in a plan may be one that's only expected back, and no proof says that it will come back.

Of each title's plan (`make`, in src/planning/plan.stet):
- Each class has one edition, and keeps one that it was given (1). Each student has a copy or is
  counted as short, and a class is only short if its edition is out of print (2).
- No copy is promised twice, and the transfers, awaited copies and purchases that are listed for each
  school are just what its classes were promised (2).
- A school is never asked to send more than is on its shelf (3), or to send to itself. It only sends an
  edition if its own classes of that edition get all their copies at that school.
- Only editions that are in print are bought, at their listed price (4).
- No class awaits, buys or goes short while a copy of its edition is unused, at its school or on any
  shelf. So the margin holds back none of those.
- No more copies of an edition are awaited than its pool holds, and never more than the district expects
  back less the margin (13). None is awaited if the title doesn't pool.
- No class buys or goes short while its edition's pool has a copy left (13).
- If the title pools, each edition that has any expected back is in `pools`, with the right figures.

Of the savings (`make` and `totals`, and `report` in src/plans.stet):
- The schools alone serve the same students from their own books, with nothing transferred or awaited.
  They keep the editions that they've handed out, buy only in print at the listed price, and never buy
  or go short while a copy of that edition is unused at the school.
- The reply has each title's own plan. Its costs, shortages and awaited copies are the exact sums over
  those plans. The savings are the cost alone less the cost together, and take no account of shortage.
- While a plan is free to choose, trading leaves fewer students short than the plan shows for the schools
  alone, or as many and costs no more (5). That holds for each title, and for the year's totals if every
  title is free. The search's choice is checked on every call. If it were worse, the plan would trade on
  the editions that the schools chose alone, which is proved to be no worse.

A plan stops being free to choose once a class that has students and holds no books has an edition, as
after the assignments are posted or a hand-out is cancelled. It can then show savings while it leaves
more students short, so compare `short` with `short_alone`.

Of the counts that a plan starts from (tally.stet and returns.stet, in src/forecasting):
- A school's shelf count is the sum of its copies of that edition on the shelf, at every wear. No loan
  adds to it (3).
- A school expects back only its own loans of the previous year, each by the rule in NOTES.md, with the
  sum rounded down. That's never more than those loans.
- Once a class has returned as many of a loan's books as were expected, the rest add nothing (12).
- A return rate lies between the starting guess and the title's history, to within a thousandth.

The proofs leave out three jobs, which are only tested:
- Reading a plan's inputs from the database. That includes adding up a title's history, and what each
  class still holds, and was handed and has returned since it last held none of that wear.
- Choosing good editions, for the district or for a school alone. A plan that left a free class short
  while another edition is in print would meet every proof.
- Writing the reply as JSON, and saving a plan's editions when the assignments are posted.

### Checked by the database at each commit

These cover every route, and any other program that doesn't turn the checks off. A test tries to
break each.
- A class holds only one edition (1), and no count is negative.
- A class can't change schools while it holds books (3).
- Each count of a shelf or a loan changes by just what the new records say, and no record is edited or
  removed (6). The counts are compared with the whole ledger once, when that check is installed. If
  one differs, the server doesn't start, and Postgres's log names the pile.
- Books only appear by a receipt or by cancelling a write-off, and only leave by a write-off (6). A
  transfer only goes from one school's shelf to another's (3).
- A cancellation is the exact reverse of a class's hand-out, return or write-off, and no record has two.
  So together they change no count (11).

### Only tested

- That a plan is given the right classes, editions, prices, shelves, loans, history and settings, and is
  told which editions are in print (4), and that a valid record is accepted. The server is compared with
  a list of every copy, and requests are also sent at the same time. A script sends records together to
  the built server, to see that they don't deadlock.
- That a retry with a key records nothing twice (6). Each kind of record is sent again at once, and
  after restarts and up to ten years.
- That the search chooses well, for the district and for each school alone. A poor choice for a school
  alone would overstate the savings. It's compared with trying every choice, for ten free classes with
  three editions at three schools, with and without a pool. In districts of up to 60 classes, no more
  students go short than must.
- That pooling never makes a plan buy more for the same shortage, and changes neither the forecasts nor
  what the schools would do alone.
- Who gets the copies when there are too few. Each class's shortage is compared with trying every choice,
  for up to ten free classes among up to 29 that have their editions.
- That carrying out one row of an assigned plan changes no other (15). Drawn districts' plans are carried
  out in any order, a part of a row at a time, with and without a pool.
- That an estimate starts afresh once a class holds none of a wear, whatever it did before.
- That an overdue book counts as not having come back, and that writing it off changes no rate (16).
- That `awaited` and `pools` are in order, with no row twice.
- That only the office changes a title's settings, and that a refused change leaves both as they were.
- That a moved class is the same class, and is in a plan once, at its new school (14), and that a refused
  change to a class leaves all of it as it was (9). Classes also move in the list of every copy, and
  while hand-outs, cancellations, renames and plans are under way.
- That a plan is always made, how a rate weighs the guess against the history, and the reply's JSON.
- That assigning or freeing editions changes only the title that's named (8), and nothing if the
  request isn't wholly understood (9). Drawn addresses and bodies are compared with a model, which
  gives every class's edition after each request. An assignment that overlaps another change of
  edition is compared with the two in turn.
- That a cancelled record has no effect on a rate or an estimate (11). The server is compared with a
  model that forgets the record, and a record is also cancelled by several people at once.
- That a cancellation which isn't wholly understood changes nothing (9), for drawn addresses and bodies.
- That a teacher reaches only their own school, and that no reply to them depends on what another
  school's records or classes hold (7).
- That a write saves nothing if its token ends while its body arrives (10). Each route is tried. The
  token is checked in the write's transaction, so only one that's already in that can still finish.
