# Allergens Branch by Branch

An HTTP service on Postgres for a bakery with several shops. Buyers record suppliers' declarations,
and bakers log batches and cleanings. Counter staff give the allergens that a customer avoids, and
get the day's products in three groups: `contains`, `possibly_exposed` and `no_recorded_contact`.
Each warning names its cause, and a second question finds other branches with a suitable batch.

The answers are only as good as the log, so staff should know the [limits](#limits-and-what-staff-should-do)
below. NOTES.md has the rules.

## Running it

Postgres 14 or later has to be installed.

    export ADMIN_TOKEN=$(openssl rand -hex 16)
    stet run        # serves http://127.0.0.1:8080, on a development database

`stet release` builds it into out/. That needs `DATABASE_URL` and `ADMIN_TOKEN`, and also reads
`HOST`, `PORT` and `HOSTS` (the names that it answers to). It creates its own tables. A build from
before components, or before batches could be retracted, would ignore them. So stop it before anyone
logs or retracts one. It won't start again.

Here a bun follows sesame bagels through a mixer, on a new database:

    api() { path=$1; shift; curl -s -H "Authorization: Bearer $ADMIN_TOKEN" "127.0.0.1:8080$path" "$@"; echo; }
    api /branches --json '{"name": "Quay", "time_zone": "Europe/London"}'
    api /branches/1/equipment --json '{"name": "mixer"}'
    api /products --json '{"name": "bagel"}'
    api /products --json '{"name": "bun"}'
    api /ingredients --json '{"name": "flour", "supplier": "Stone Mill"}'
    api /ingredients --json '{"name": "seed mix", "supplier": "Stone Mill"}'
    api /ingredients/1/declarations --json '{"effective_from": "2027-01-01", "contains": ["gluten"], "may_contain": []}'
    api /ingredients/2/declarations --json '{"effective_from": "2027-01-01", "contains": ["sesame"], "may_contain": []}'
    api /branches/1/batches --json '{"product_id": 1, "day": "2027-01-05", "ingredient_ids": [1, 2],
      "steps": [{"equipment_id": 1, "started_at": "2027-01-05T05:00:00Z", "ended_at": "2027-01-05T05:10:00Z"}]}'
    api /branches/1/batches --json '{"product_id": 2, "day": "2027-01-05", "ingredient_ids": [1],
      "steps": [{"equipment_id": 1, "started_at": "2027-01-05T05:30:00Z", "ended_at": "2027-01-05T05:40:00Z"}]}'
    api '/branches/1/search?avoid=sesame&avoid=milk&day=2027-01-05'

The bagel is under `contains`. The bun is under `possibly_exposed`, with the warning "Shared the
mixer with batch 1 (bagel), made with seed mix from Stone Mill, which contains sesame." Log a full
cleaning between the two, and it moves to `no_recorded_contact`:

    api /branches/1/cleanings --json '{"equipment_id": 1, "kind": "full", "finished_at": "2027-01-05T05:20:00Z"}'
    api '/branches/1/search?avoid=sesame&avoid=milk&day=2027-01-05'

## Routes

Every route but `GET /healthz` takes a bearer token. `ADMIN_TOKEN` is a manager's, and a manager may
do everything. Bakers and counter staff write only at their own branch. B is `/branches/:branch_id`.

| Route | Who | Takes |
|-|-|-|
| `GET B/search` | any staff | `avoid`, once for each allergen, and `day` (today at the branch if left out) |
| `GET B/alternatives` | any staff | the same, and `product_id` to ask about one product |
| `GET /allergens`, `/branches`, `/products`, `/ingredients`, `/ingredients/:id/declarations` | any staff | |
| `GET B/equipment`, `B/cleanings`, `B/batches`, `B/batches/:id` | any staff | `day`, to narrow the batches |
| `POST /ingredients` | buyer | `name`, `supplier` |
| `POST /ingredients/:id/declarations` | buyer | `effective_from`, `contains`, `may_contain`, and if need be `backdated` and `drops_allergens` |
| `POST B/equipment` | baker | `name` |
| `POST B/batches` | baker | `product_id`, `day` (when it's for sale), `ingredient_ids`, `steps`, and if need be `components` and `status` |
| `POST B/batches/:id/additions` | baker | more `ingredient_ids`, `steps` or `components` |
| `PUT B/batches/:id/status` | baker, counter | `status`: `on_sale`, `withdrawn` or `kitchen` |
| `POST B/batches/:id/retract` | baker | |
| `POST B/cleanings` | baker | `equipment_id`, `kind` (`full` or `partial`), `finished_at` |
| `POST B/cleanings/:id/retract` | baker | |
| `POST /branches` | manager | `name`, `time_zone` |
| `POST /products` | manager | `name` |
| `GET`, `POST /accounts` | manager | `name`, `role` (`counter`, `baker`, `buyer` or `manager`), and `branch_id` for the first two |
| `POST`, `DELETE /accounts/:id/token` | manager | nothing. They issue a new token, or revoke it |

Adding a row answers 201 with its `id`, and a retry with the same `Idempotency-Key` header doesn't
add it again. A list has up to 200 `items`, and if there are more, a `next` to pass as `after`. A
refusal has an `error`, and a `field` if one is at fault. A body may have up to 64 KiB.

`components` is a list of `{"batch_id", "used_at"}`: some of that batch went into this one then. This
one gets all that the component had by that time. Its ingredients count as inside this batch, and
what it had picked up from equipment makes this one `possibly_exposed`. A batch with a component may
leave out `ingredient_ids` and `steps`. A `kitchen` batch, such as custard, is never listed in a
search or offered. One batch's page has its `components`, and the batches that it was `used_in`.

A use gets 400, with `field` `components`, if the component isn't this branch's batch, was retracted
or hadn't started, if the time is in the future, or if it would put a batch inside itself.

A new batch is *leftovers* if it has no ingredients or steps of its own, and its `day` is after a
component's. If it uses that component before the component's last step ended, or before that took its
own last component, it gets the same 400, with the earliest time allowed in the `error`. A tie is allowed.

Once a batch is retracted, searches and offers answer as if it had never been logged, except that the
days which it added to its components' dates stay. It's still in the list of batches, and its page has
all that was logged. Both show `retracted_by`. That can't be undone, and adding to the batch or setting
its status gets 409, with the `code` `retracted`. A batch that went into another can't be retracted
until that one has been. That gets 409, with the `code` `in_use` and the other's id in the `error`.

A batch's `day`, and the days of its steps and of the uses that it's on either side of, have to be
within 180 days of each other. Steps or uses that would break that get 400, with the earliest and the
latest date in the `error`.

A declaration that's dated before its ingredient's latest gets 409, with that date in the `error`. If
the date is right, send it again with `"backdated": true`. It's then in force only until the next
one's date. One that's dated more than 180 days after today, by UTC, gets 400 either way.

A declaration drops an allergen if the one in force on its `effective_from` has it in either list, and
the new one has it in neither. Once its date has passed those checks, it gets 409, with the `code`
`drops_allergens` and each such allergen in the `error`. To confirm it, send `"drops_allergens": true`.

A warning has a `message`, a `reason` (`contains`, `may_contain` or `undeclared`), the `allergen`
unless it's undeclared, and the `ingredient`. If it came in with a component, `component` has
`used_at`, that `batch` and the `source_batch`. If equipment was on the way, `via` has the last such
contact: the `equipment`, the time, the `earlier_batch` that left it there and the `source_batch`.
In both, `source_batch` is the one that lists the ingredient.

A search reads back only about as far as residue could reach. These were timed on four cores, with
ten years of 150 batches a day. An ingredient may be declared again with every delivery, which adds little.

| The branch | One allergen | All 14 | Memory |
|-|-|-|-|
| Cleans everything every night, and keeps a starter in a jar of its own | 0.2 s | 0.2 s | 25 MB |
| Never fully cleans its ovens | 7 s | 12 s | 500 MB |
| Carries a dough from each day to the next, on shared equipment | 10 s | 17 s | 500 MB |

With nothing kept overnight, a search takes under 0.1 s. A starter on shared equipment can cost as much
as the dough. One more day of any of these costs at most about twice the time.

## Limits, and what staff should do

- **To correct a batch, log the right one first, and then retract the wrong one.** In the other order,
  nothing warns of its allergens in between. Don't retract a batch that was really made and then sold
  out or thrown away. Withdraw it, so that what it left on the equipment still counts.
- **A batch that went into others is corrected along with them.** Log the right batch, and log each of
  those again with it as the component, and so on for any that they went into. Then retract the wrong
  ones, from the last back to the first. For an old starter that may be too many. It then goes on
  counting as it was logged, so add to it whatever was left out.
- **A search covers only batches whose `day` is the day asked about.** It says nothing of leftovers
  until they're logged again. Before selling them, log a new batch for today, with the old one as its
  only component.
- **Too early a `used_at` is only refused for new leftovers.** Additions and batches that are already
  saved aren't checked, and nor is a batch with an ingredient or a step of its own. So if you add a step
  or a component to a batch whose leftovers are logged, and it ends after their `used_at`, add another
  use to them, at the time that they were really taken.
- **A component passes on only what it had by `used_at`.** Log a use for each time that some goes in.
  A use can't be taken out, so if one is wrong, correct the batch that it went into. The wrong use's
  day stays among the component's dates, and may add that day's declarations.
- **A starter keeps whatever it has ever picked up.** No cleaning or refreshing removes anything from
  it, and every loaf that it raises is warned. Keep it on equipment of its own, and log that
  equipment's cleanings too, which keeps searches quick. To be rid of a warning, begin a new starter
  from ingredients alone. Log each refreshment as a new `kitchen` batch that uses the last, since one
  batch's dates can't be over 180 days apart.
- **Unfinished work exposes nothing until it's logged.** Bagels that are still in the oven don't
  affect the buns that have come out. Log the step so far before anything that shared its equipment
  goes on sale, and add the rest later, as a step that starts when that one ended.
- **Two visibly different names are two things, and can't be merged.** Batches on `mixer` and on
  `the mixer` have no recorded contact, and even a curly apostrophe makes a new name. Look in the
  list before adding one. If there are two already, agree on one and use only that. For equipment,
  clean it fully and log that, and add steps under the agreed name to the batches that used the other
  and may still be on sale, or have touched or gone into one that is. For an ingredient, keep both declared until
  no batch on sale has the other.
- **Look-alike letters from another alphabet make a new name too.** `mixer` with a Cyrillic `е` is
  accepted beside `mixer`, and batches on the two have no recorded contact. Choose from the list, and
  type a new name yourself instead of pasting it. If one seems to be listed twice, treat it as above.
- **A declaration for the wrong ingredient can't be taken back,** and may pass batches that have the
  allergen. Check the name and the supplier before sending one. To mend it, record another for the same
  date that says what really holds. If the ingredient had no declaration, nothing makes it undeclared
  again. So record, for that date, that it may contain all 14, until its supplier's own replaces that.
- **The records can't tell old stock from new.** A declaration that drops an allergen clears every
  batch that's started from its date on, even one made from an earlier delivery. While any old stock is
  in use, add the new recipe as a separate ingredient, and don't confirm the drop.
- **A wrong date that passes the checks is believed.** Read dates back before sending them. If a batch
  has a wrong one, log it again and then retract the wrong batch. If a declaration has a wrong date,
  record it again from the right one, and replace the wrong one with another for the same date that
  says what really holds then. Either may need `"backdated": true` or `"drops_allergens": true`.
- **A search that has to go back over 21 years of 150 batches a day gets 507,** and so do the other
  branches' alternatives. That's about 1.2 million batches of four steps, and the 1 GiB that a search
  may use. It fails sooner if the server is short of memory, so allow 500 MB for each ten-year search
  that may run at once. Fully clean every piece of equipment, with nothing carried over, and log it.
- **Asking for other branches takes as long as searching each in turn,** and gives up at 60 s. With 13
  that never cleaned their ovens, and three years of 60 batches a day, it took 9 to 13 s. By the times
  above, five with ten years of 150 a day would be too many for all 14 allergens, and nine for one. Fully
  clean every piece regularly, ovens included, and log it. Meanwhile, search one branch at a time.
- **Many slow searches at once hold up every other request,** at every branch, logging included. Each
  keeps one of the server's 16 database connections until it's done, and `SQL_POOL` sets that number.
  Wait for a slow answer, and don't ask again meanwhile. If logging is held up, note the real times and
  send them afterwards, before anything that shared the equipment goes on sale.

## What's proved, and what's tested

The proofs start from the records that a search has gathered. Gathering them is only tested: finding
every batch that's on sale on the day asked about, giving each its ingredients and their declarations,
and leaving out what was retracted. No proof says that a search gets an answer.

- A *hazard* is an allergen that an ingredient contains or may contain, or a missing declaration.
- A *path* is a chain of batches, of any length, along which a hazard can pass in order of time. Each
  batch either went into the next, or was on some equipment with or before it, with no full cleaning in
  between. NOTES.md says which cleanings count.
- An ingredient is *inside* a batch that lists it, or that got it through components alone.

### Proved
Of judging a batch (rules 1 to 4, 9 and 10 in NOTES.md):
- An ingredient counts for exactly what was declared for it on the days of the batch that lists it.
  Those run from the first day that's saved with the batch through the last, or through its day of
  sale if that's later. It counts as undeclared exactly when no declaration had begun by the first day.
- A batch is warned about an avoided allergen, or a missing declaration, exactly if one of its own
  ingredients brings that, or a path leads to it from a batch that has such an ingredient. So
  second-hand contact counts, and a batch with no contact gets no warning.
- A batch is warned about any of those that had reached a component by the time that it was used.
- Each ingredient inside a batch is named, for each thing that it brings and the customer avoids.
- Each warning names an ingredient that's really listed by the batch that it blames, and really brings
  the hazard. If that's another batch, a path leads from it to this one. `via` is that path's last
  contact on equipment, and if the path ends with a use, `component` is that use.
- A batch's verdict is `contains` exactly if an ingredient inside it contains an avoided allergen,
  and `no_recorded_contact` exactly if it has no warnings.

Of looking back (rules 2, 9 and 17):
- A search may read only the recent part of the log, but never stops too soon. That part has exactly
  the same paths to the batches being judged as the whole log has, however long ago they began. That the
  database returns all of that part, and says truly what came before it, is only tested.

Of the replies (rules 4 and 5), for the batches that were judged:
- A search puts each product in the group of its worst batch, and in no other. It's shown with all
  of its batches, and each with its own verdict and warnings. A warning's fields have the right
  hazard, ids and times.
- Another branch is only offered on its own verdicts, for this customer's allergens. An offer has
  exactly the product's batches that have no warnings, and says truly whether there are others.

Of saving (rules 1, 3, 6, 8 and 14):
- Apart from managers, the check for buyers lets in only buyers, and the check for a branch's bakers
  only its own bakers. The check for setting a status also lets in its counter staff. That each route
  has the right check is only tested.
- The days that are worked out for some steps and uses run from the earliest of theirs to the latest.
  Which day a time falls on is only tested, and Postgres checks what's saved, as below.
- Unless the buyer said that it's backdated, a declaration is only saved if it's on or after the
  latest date that was found for its ingredient. The compiler checks that no other route saves one.
- Unless the buyer confirmed a drop, it's only saved if it lists every allergen of the one that was
  found in force on its date.

### Checked by Postgres, at each commit
- A new batch has a component, or else an ingredient and a step. Nothing is ever taken out of a batch,
  and no step or use is changed.
- No batch is inside itself (rule 11). To check that, all requests that save uses take turns to commit.
- A retracted batch's own row is never changed again, so it keeps who retracted it (rule 13). No new
  use has a retracted component (rule 16).
- A batch's days cover the days that are saved with each of its steps, and never shrink. Older builds
  saved steps without days, and those aren't compared. No route saves such a step now.
- The day that's saved with a use is among the days of both of its batches, which are one branch's.
- When a step or a use is saved, the saved days and the day of sale of each batch that it touches are
  within 180 days of each other (rule 7).
- A step or a cleaning is on its own branch's equipment, and a step doesn't end before it starts.

### Only tested
- Gathering the records, as above, and the lists of products and other branches. So are time zones,
  the time and memory that a search takes, and that the verdicts come back unchanged from the thread
  that works them out.
- That reading less changes no warning, even where two causes tie (rule 17), and that only the
  declarations for the batches' days need reading. src/records.tests compares searches with ones on the
  whole log, and counts what's read as a starter ages. slow/decade.py, which the gate doesn't run, times
  the built server on ten years of 150 batches a day.
- Reading the customer's allergens from the query. The proofs start from the list that was read.
  src/search.tests damages each character of a question, and expects a refusal or the same answer.
- That a warning names the first batch to bring a hazard, that no ingredient is named twice for one
  thing, and that no branch with a suitable batch is left out. src/main.tests compares the replies with
  a plain model of three branches, after each of 1,400 random batches, additions, uses, changes of
  status, cleanings, declarations, and retractions of batches and cleanings.
- That a retracted batch is in no answer and affects none (rule 12). The compiler checks that searches
  and offers only reach batches, steps and uses through the functions that are meant to leave it out.
- That a retracted batch's page is whole, and that it takes no additions (rule 13).
- That a component can't be retracted before the batches that it went into, even if a baker uses it at
  the same moment (rule 16). Rule 9 depends on that. It's in src/retractions.tests, and test/years.py
  runs that race 200 times on the built server.
- That a use is refused exactly when it should be, also when two bakers would make a loop together.
- That leftovers get all that their batch had (rule 15). src/leftovers.tests logs those of random
  batches at the earliest time that's accepted, and compares their warnings.
- That steps are refused for their dates only past the limit, and what the refusal says.
  src/batches.tests draws batches and additions on both sides of it.
- Finding an ingredient's latest date, also when two buyers write at once, the limit on dating ahead,
  and that no other declaration is refused for its date. src/ingredients.tests draws such dates.
- Finding the declaration that's in force, also when two buyers write at once, and that no other is
  refused as a drop. src/ingredients.tests compares what a customer is told before and after each.
- The wording of a warning's `message`.
- That a token finds the right account, and that each route takes the right caller. src/access.tests
  finds every route, including new ones, and tries it as each role and as another branch's staff. It
  knows today's tables, so add any new one to it. It can't send another branch's ids to the two
  routes that log a batch and add to one, so src/batches.tests does that.
- That a replaced or revoked token stops working, and that a name can't be added twice.
- Retries, bakers logging at the same time, and that a batch is saved whole or not at all.
