# Reviews

## 2027-01-06: independent review
Read the code and its claims against the spec, and tried the running server with damaged questions,
repeated and null fields, odd names, times from the year 0 on, another branch's ids, repeats, a
revoked token, 40 callers at once and years of records. No verdict was wrong for the question and the
records as they were read, and no input made a guard fail.

### Bugs, worst first, all fixed
1. **A slip in a question dropped an allergen.** `?avoid=milk&Avoid=sesame`, or the same with
   `avoid[]=` or a bare `&sesame`, should be refused. It was answered for milk alone, with sesame
   bagels under `no_recorded_contact`.
2. **One mixer could be added twice.** `mixer` with a tab after it, or `big mixer` with a no-break
   space or an invisible character, should be refused as taken. Each was added, and batches on the
   two had no recorded contact. Branches, products and ingredients had the same fault.
3. **Revoking the admin's token did nothing.** `DELETE /accounts/1/token` should end the token or be
   refused. It answered 204, and the token went on working. `POST` gave the admin a second one.
4. **A search's time grew with the square of the days,** at a shop that rests a dough in a shared
   fridge each night. It took 2.2 s after one year.

### For the owner to decide
Each of these was tried, and is left as it is, since the spec doesn't settle it. The first five can
put a product under `no_recorded_contact` when what's on the shelf has the allergen.
- **An ingredient that's added on a later day, with no step.** Buns are mixed on the 5th and glazed
  by hand on the 6th, when the glaze has begun to declare eggs. They're judged by the 5th's
  declaration, and pass for eggs. Counting every day up to the day of sale would close that, but
  would also blame ingredients that went in before their recipe changed.
- **A batch that's on the shelf on another day than its own.** Yesterday's sesame buns aren't listed
  today, so "bun" passes on today's plain batch alone. The same goes for a batch whose day is mistyped,
  and 2072 is accepted. A batch could stay listed until it's withdrawn, and its day could be limited.
- **A declaration with a mistyped year.** One for 2026-01-06 that adds sesame gets 201, and changes
  nothing today if there's one for 2026-06-01. The reply could say that it isn't the one in force.
- **Work that's still going on.** A step can't be logged until it has ended, so sesame bagels that are
  still in the oven don't expose the buns that have come out. Steps could be left open.
- **One thing under two different names,** such as `mixer` and `the mixer`, or `baker's oven` with a
  straight and a curly apostrophe. Nothing can merge them. A manager could be allowed to.
- **A step with a mistyped year can't be undone.** One that runs from 2026-01-06 to 2027-01-06 voids
  that equipment's cleanings for the whole year, even once its batch is withdrawn. That only adds
  warnings. A manager could be allowed to retract a step.
- **Many branches that never fully clean some equipment.** With 13 of them and three years of records,
  asking for other branches took 15 s for one allergen and 23 s for all 14. At that rate about 35 would
  reach the limit of 60 s, and get no answer. The question could name the branches to try.

The owner decided on 2027-01-07. A batch now gets the declarations through its day of sale, its dates
have to be within 180 days, and a declaration's date is checked. The rest stays, and README.md lists
it under its limits.

### Other gaps that README.md names
- The access test still can't make its own requests to log a batch or add to one. By hand, another
  branch's baker gets 403, its equipment 400 and its batch 404.
- Postgres doesn't compare a step that has no days with its batch. No route saves such a step.
