# Reviews

## 2027-01-06: independent review
Read the code and its claims against the spec, and tried the running server with damaged questions,
repeated and null fields, odd names, times from the year 0 on, another branch's ids, repeats, a
revoked token, 40 callers at once and years of records. No verdict was wrong for the question and the
records as they were read, and no input made a guard fail.

### Bugs, worst first, all fixed
1. **A slip in a question dropped an allergen.** `?avoid=milk&Avoid=sesame`, or the same with
   `avoid[]=` or a bare `&sesame`, should be refused. It was answered for milk alone, with sesame
   bagels under `no_recorded_contact`.
2. **One mixer could be added twice.** `mixer` with a tab after it, or `big mixer` with a no-break
   space or an invisible character, should be refused as taken. Each was added, and batches on the
   two had no recorded contact. Branches, products and ingredients had the same fault.
3. **Revoking the admin's token did nothing.** `DELETE /accounts/1/token` should end the token or be
   refused. It answered 204, and the token went on working. `POST` gave the admin a second one.
4. **A search's time grew with the square of the days,** at a shop that rests a dough in a shared
   fridge each night. It took 2.2 s after one year.

### For the owner to decide
Each of these was tried, and is left as it is, since the spec doesn't settle it. The first five can
put a product under `no_recorded_contact` when what's on the shelf has the allergen.
- **An ingredient that's added on a later day, with no step.** Buns are mixed on the 5th and glazed
  by hand on the 6th, when the glaze has begun to declare eggs. They're judged by the 5th's
  declaration, and pass for eggs. Counting every day up to the day of sale would close that, but
  would also blame ingredients that went in before their recipe changed.
- **A batch that's on the shelf on another day than its own.** Yesterday's sesame buns aren't listed
  today, so "bun" passes on today's plain batch alone. The same goes for a batch whose day is mistyped,
  and 2072 is accepted. A batch could stay listed until it's withdrawn, and its day could be limited.
- **A declaration with a mistyped year.** One for 2026-01-06 that adds sesame gets 201, and changes
  nothing today if there's one for 2026-06-01. The reply could say that it isn't the one in force.
- **Work that's still going on.** A step can't be logged until it has ended, so sesame bagels that are
  still in the oven don't expose the buns that have come out. Steps could be left open.
- **One thing under two different names,** such as `mixer` and `the mixer`, or `baker's oven` with a
  straight and a curly apostrophe. Nothing can merge them. A manager could be allowed to.
- **A step with a mistyped year can't be undone.** One that runs from 2026-01-06 to 2027-01-06 voids
  that equipment's cleanings for the whole year, even once its batch is withdrawn. That only adds
  warnings. A manager could be allowed to retract a step.
- **Many branches that never fully clean some equipment.** With 13 of them and three years of records,
  asking for other branches took 15 s for one allergen and 23 s for all 14. At that rate about 35 would
  reach the limit of 60 s, and get no answer. The question could name the branches to try.

The owner decided on 2027-01-07. A batch now gets the declarations through its day of sale, its dates
have to be within 180 days, and a declaration's date is checked. The rest stays, and README.md lists
it under its limits.

### Other gaps that README.md names
- The access test still can't make its own requests to log a batch or add to one. By hand, another
  branch's baker gets 403, its equipment 400 and its batch 404.
- Postgres doesn't compare a step that has no days with its batch. No route saves such a step.

## 2027-01-07: review, after components and retractions
Compared the built server with a separately written model, on 8,500 searches over random batches, uses,
additions, cleanings, declarations and retractions, with many ties and across clock changes in five
time zones. Also tried mistyped and null fields, odd dates, each role, reused idempotency keys, 40
callers racing uses, loops and retractions, a kill during logging, and years of records. No verdict or
warning was wrong, and nothing was lost. Both bugs are searches that get no answer.

Their batches were loaded by SQL, as `fill` in test/years.py does: 8 ingredients and 4 steps each, on
12 pieces of equipment. A starter is a daily `kitchen` batch that uses the last, and goes into 6 loaves.

### Bugs, worst first, both fixed since
1. **With enough history at one branch, its searches fail, and so do all the others' alternatives.**
   A branch logs 150 batches a day for five years, keeps a starter, and fully cleans everything each
   night. `GET B/search?avoid=sesame` should be answered, since README.md only says that a starter slows
   a search, to 6 s for ten years. Every time, it gets 507, "this needs more than a request's memory
   limit of 268435456 bytes: ask for less at a time", though there's no less to ask for.
   `GET B/alternatives` from a different branch gets the same 507, so it isn't offered even the small,
   clean branch that it was offered before.
   - Four years are answered in 6 s. At 60 batches a day, ten years are answered and twelve get 507.
   - With no starter, and ovens that are never fully cleaned, 150 a day are answered for five years,
     and get 507 for six, even with `product_id`. Logging a full cleaning of the ovens ends that.
2. **Recording an unchanged declaration again and again makes a search take over a minute.** A branch
   logs 60 batches a day for five years, keeps a starter, and has one flour in every batch. With one
   declaration of gluten for the flour, `?avoid=gluten` takes 2.9 s. The buyer then records the same
   declaration for each day's delivery, 1,825 in all, and each gets 201. The answer should be the same,
   in about the same time, since nothing that's declared has changed. It gets 504 after 60 s.
   - Three years of that take 12 s, against 2.2 s.
   - With 200 ingredients that are each declared weekly, five years take 29 s for all 14 allergens. Ten
     years get 503, "it can't be done now", after 36 s for gluten and milk.

### For the owner to decide
README.md or NOTES.md names each of these, and each was tried. The last two can pass an exposed batch.
- **A wrong batch can't be retracted while it's in another,** which is the open question in NOTES.md.
  The ticket's own bagel, logged on the wrong mixer, gets 409 once its leftovers have been logged for
  the next day, and the roll stays warned until they're retracted too. For an old starter, that means
  every refreshment and loaf since. A retraction could name the batch that takes over its uses.
- **Starters slow the alternatives however well the branches clean.** With 13 whose starters were one
  to ten years old, asking about sesame took 27 s. The question could name the branches to try.
- **Retracting a batch that was really made gives no sign of what it clears.** Sesame bagels sell out
  and are withdrawn, and a baker then retracts them by mistake. That gets 204, and the roll that
  followed them passes for sesame until they're logged again. The reply could list the batches that
  lose a warning, or the request could have to name the replacement.
- **Leftovers with too early a `used_at` lose a warning.** Buns are mixed at 05:00, and go through a
  slicer with sesame on it at 09:00. The next day's leftovers are logged with those buns as their only
  component, used at 07:00 on the first day. They pass for sesame. A batch that has nothing but one
  component could be refused if the use is before that component's last step.

## 2027-01-07: second review, of what the last one left out
The program is as the last review found it, so its two bugs were still open. These all held:
- Upgrading from four older builds, the first included, with the old build still logging beside the
  new. Every search, offer and batch page matched a database that only today's build had written.
  Old rows that today's rules refuse behave as NOTES.md says, and no old build would start again.
- A dump and restore, and README.md's example on the build from `stet release`.
- Two copies on one database, racing names, retries, loops and additions, and sharing a revoked token.
  With the database's connections cut 14 times, 3,000 retried batches were each saved once, and whole.
- Times finer than a microsecond, batches centuries old, repeated JSON keys, odd time zones, paging,
  and one idempotency key from two accounts. No allergen that was asked about was in the server's log.
- Five years with 20 leftovers a day, or with a new lot of flour in a starter each week: under 5 s.

### Bug, fixed since
1. **A search fails on the day that a starter turns 1,024 days old, because of records from before it.**
   A branch has twelve years of 60 batches a day, loaded by SQL as `fill` in test/years.py does, and
   fully cleans those 12 pieces of equipment each night. Its starter is logged through the API, daily
   from 2024-03-18, in a jar of its own, and goes into 6 loaves a day.
   `GET B/search?avoid=sesame&day=2027-01-05` is answered in 1.5 s. For `day=2027-01-06` it should take
   about as long. README.md says that a search "reads back only as far as residue could reach", and that
   a starter takes it back "to the starter's first day", so the nine earlier years shouldn't matter.
   It gets 507, "this needs more than a request's memory limit".
   - The same starter is answered if the branch has three or ten years of records, in 2.8 s and 4.7 s.
   - At 150 batches a day, six years of records are enough. A starter of 1,023 days takes 3 s, and one of
     1,024 or 1,040 gets 507. Another branch's `alternatives` then get 507 too.
   - There's a smaller jump earlier. At that branch, a starter of 100 days takes 0.7 s, and one of 130
     days takes 2.7 s, which is about as long as one of 1,023.
   - The error is that of the last review's first bug. But there the starter was as old as the records,
     and here the part that matters is under three years, which that review found to be answered.

### For the owner to decide
Each was tried. The first three can pass a batch that has the allergen.
- **A new recipe clears batches that were made from old stock.** Sesame bagels and a roll are logged in
  the morning. The buyer then records that the seeds have no sesame from that day, for a delivery that
  came later. It gets 201, and both move to `no_recorded_contact`. NOTES.md tells the buyer to record
  two ingredients, but README.md's advice to staff doesn't. The reply could list the batches that lose a
  warning, or a declaration that drops an allergen could need confirming.
- **A declaration that's recorded for the wrong ingredient can't be taken back.** An undeclared topping
  is given the flour's declaration by mistake, and its batch passes for sesame. Nothing makes it
  undeclared again, and README.md's advice, to record "what really holds", needs a declaration that the
  buyer hasn't got. Recording that it may contain all 14 brings a warning back, as if the supplier had
  said so. A declaration could be retractable, as a cleaning or a batch is.
- **Two names that look the same can still be two things.** `mixer` with a Cyrillic `е` is added beside
  `mixer`, and a loaf on one passes after sesame on the other. README.md only warns of names that are
  visibly different. A name that mixes alphabets could be refused.
- **Slow searches hold up every branch.** Three branches had three years of records and ovens that were
  never fully cleaned. While 16 callers asked for alternatives at once, logging a cleaning at a fourth,
  clean branch took 12 s, and so did its own search. With 30 they took 26 s, and with 8, under 0.2 s. All
  were answered. The number of long searches that run at once could be limited.

The owner decided on both reviews on 2027-01-07. A declaration that drops an allergen has to be
confirmed, and leftovers can't be taken before their batch was finished. The rest stays, and README.md
lists it under its limits.
