# Allergens Branch by Branch

This HTTP service tells a bakery's counter staff which of the day's products a customer with
allergies can have. Buyers record what suppliers declare, and bakers log their batches and cleanings.
A search then sorts a branch's products into `contains`, `possibly_exposed` and
`no_recorded_contact`, and names the cause of each warning. It can also find other branches that have
a suitable batch.

The answers are only as good as the log, so each role has limits to know. See the sections for
[bakers](#for-bakers), [buyers](#for-buyers), [anyone who adds a name](#for-anyone-who-adds-a-name) and
[whoever runs the server](#for-whoever-runs-the-server). NOTES.md has the numbered rules and the finer points.

## Try it

You need Stet, Postgres 14 or later, and curl 7.82 or later. From this folder, start the server on a
new database, and wait until it's up:

    export ADMIN_TOKEN=$(openssl rand -hex 16)
    DATA=$(mktemp -d) stet run &
    until curl -sf 127.0.0.1:8080/healthz; do sleep 1; done

In the same shell, put a bun through the mixer after sesame bagels, and ask about sesame:

    api() { route=$1; shift; curl -s -H "Authorization: Bearer $ADMIN_TOKEN" "127.0.0.1:8080$route" "$@"; echo; }
    api /branches --json '{"name": "Quay", "time_zone": "Europe/London"}'
    api /branches/1/equipment --json '{"name": "mixer"}'
    api /products --json '{"name": "bagel"}'
    api /products --json '{"name": "bun"}'
    api /ingredients --json '{"name": "flour", "supplier": "Stone Mill"}'
    api /ingredients --json '{"name": "seed mix", "supplier": "Stone Mill"}'
    api /ingredients/1/declarations --json '{"effective_from": "2027-01-01", "contains": ["gluten"], "may_contain": []}'
    api /ingredients/2/declarations --json '{"effective_from": "2027-01-01", "contains": ["sesame"], "may_contain": []}'
    api /branches/1/batches --json '{"product_id": 1, "day": "2027-01-05", "ingredient_ids": [1, 2],
      "steps": [{"equipment_id": 1, "started_at": "2027-01-05T05:00:00Z", "ended_at": "2027-01-05T05:10:00Z"}]}'
    api /branches/1/batches --json '{"product_id": 2, "day": "2027-01-05", "ingredient_ids": [1],
      "steps": [{"equipment_id": 1, "started_at": "2027-01-05T05:30:00Z", "ended_at": "2027-01-05T05:40:00Z"}]}'
    api '/branches/1/search?avoid=sesame&day=2027-01-05'

The bagel is under `contains`. The bun is under `possibly_exposed`, with the warning "Shared the
mixer with batch 1 (bagel), made with seed mix from Stone Mill, which contains sesame." Log a full
cleaning between the two, and the bun moves to `no_recorded_contact`. Then stop the server.

    api /branches/1/cleanings --json '{"equipment_id": 1, "kind": "full", "finished_at": "2027-01-05T05:20:00Z"}'
    api '/branches/1/search?avoid=sesame&day=2027-01-05'
    kill $!

## Routes

Every route but `GET /healthz` takes a bearer token, and `ADMIN_TOKEN` is a manager's. A manager may
do everything, while bakers and counter staff write only at their own branch. B is `/branches/:branch_id`.

| Route | Who | Takes |
|-|-|-|
| `GET B/search` | any staff | `avoid`, once for each allergen, and `day` (today at B if left out) |
| `GET B/alternatives` | any staff | the same, and `product_id` to ask about one product |
| `GET /allergens`, `/branches`, `/products`, `/ingredients`, `/ingredients/:id/declarations` | any staff | |
| `GET B/equipment`, `B/cleanings`, `B/batches`, `B/batches/:id` | any staff | `day`, to narrow the batches |
| `POST /ingredients` | buyer | `name`, `supplier` |
| `POST /ingredients/:id/declarations` | buyer | `effective_from`, `contains`, `may_contain`, and if need be `backdated` and `drops_allergens` |
| `POST B/equipment` | baker | `name` |
| `POST B/batches` | baker | `product_id`, `day` (when it's for sale), `ingredient_ids`, `steps`, and if need be `components` and `status` |
| `POST B/batches/:id/additions` | baker | more `ingredient_ids`, `steps` or `components` |
| `PUT B/batches/:id/status` | baker, counter | `status`: `on_sale`, `withdrawn` or `kitchen`. Only the first is listed or offered |
| `POST B/cleanings` | baker | `equipment_id`, `kind` (`full` or `partial`), `finished_at` |
| `POST B/batches/:id/retract`, `B/cleanings/:id/retract` | baker | |
| `POST /branches` | manager | `name`, `time_zone` |
| `POST /products` | manager | `name` |
| `GET`, `POST /accounts` | manager | `name`, `role` (`counter`, `baker`, `buyer` or `manager`), and `branch_id` for the first two |
| `POST`, `DELETE /accounts/:id/token` | manager | nothing. They issue a new token, or revoke it |

Adding a row answers 201 with its `id`, and a retry with the same `Idempotency-Key` header doesn't
add it again. A list has up to 200 `items`, and if there are more, a `next` to pass as `after`. A
refusal has an `error`, and a `field` if one is at fault. A body may have up to 64 KiB.

A warning has a `message`, a `reason` (`contains`, `may_contain` or `undeclared`), the `ingredient`
and any `allergen`. Its `component` names the batch that brought it in, and its `via` names the last
`equipment` on its way and the `earlier_batch` there. In both, `source_batch` lists the ingredient.

## For bakers

### Logging a batch
- **Work exposes nothing until it's logged.** Log the step so far before anything that shared its
  equipment goes on sale. Add the rest later, as a step that starts when that one ended.
- **A batch's dates have to be within 180 days of each other,** or the request gets 400 with both
  ends. They're its `day`, and the days of its steps and of the uses that it's on either side of.
- **Any other wrong date is believed.** Read dates back before sending them, and correct a batch that
  has a wrong one.

### Components and leftovers
A *component* is a batch that goes into another, as `kitchen` custard goes into tarts. Send each *use*
of one in `components`, as `{"batch_id", "used_at"}`. The batch then has the component's ingredients
inside it, is exposed to whatever that had picked up, and needs no ingredients or steps of its own. A
use gets 400 if it's in the future or would put a batch inside itself, or if the component is another
branch's, was retracted or hadn't started.

- **A component passes on only what it had by `used_at`,** so log a use each time that some goes in.
- **A search covers only the batches for its day.** Before selling leftovers, log a new batch for
  today, with the old one as its only component. If `used_at` is before the old one's last step ended,
  or before it took its own last component, that gets 400 with the earliest time allowed.
- **Only new leftovers get that check.** Additions and saved batches don't, and nor does a batch with
  an ingredient or a step of its own. So if you add later work to a batch whose leftovers are logged,
  add another use to them, at the time that they were really taken.
- **A starter keeps whatever it has ever picked up,** and warns every loaf. To be rid of a warning,
  begin a new one from ingredients alone. Keep it on equipment of its own, and log those cleanings too.
  Log each refreshment as a new `kitchen` batch that uses the last, to stay within the 180 days.

### Correcting a batch
Nothing can be taken out of a batch, so a wrong one is *retracted*. Searches then answer as if it had
never been logged, but it stays in the log, with `retracted_by`. That can't be undone, and a later
addition or status gets 409 `retracted`.

- **Log the right batch first, and then retract the wrong one,** or nothing warns of it in between.
- **Withdraw a batch that was sold out or thrown away.** If you retract it, what it left on the
  equipment no longer counts.
- **A batch that went into others gets 409 `in_use`** until they're retracted. Log the right batch, log
  each of those again with it, and so on. Then retract the wrong ones, from the last to the first. If
  that's too many, as for an old starter, it counts as it was logged, so add whatever was left out.
- **To mend a wrong use, correct the batch that it went into.** The use's day still stays among the
  component's dates, and may add that day's declarations.

## For buyers
- **A declaration that's dated before its ingredient's latest gets 409.** If the date is right, send
  it again with `"backdated": true`. One that's over 180 days after today, by UTC, always gets 400.
- **The records can't tell old stock from new,** so dropping an allergen clears every batch that's
  started from that date on. A declaration that leaves out one that's listed on its date gets 409
  `drops_allergens`. While old stock is in use, add the new recipe as a separate ingredient. Otherwise,
  confirm it with `"drops_allergens": true`.
- **A declaration for the wrong ingredient can't be taken back,** and may pass unsuitable batches.
  Check the name and the supplier first. To mend it, record what really holds for the same date. If the
  ingredient was undeclared, record that it may contain all 14, until its supplier's own replaces that.
- **A wrong date that passes the checks is believed,** so read it back first. To mend it, record the
  declaration again from the right date, and record what really holds for the wrong one.

## For anyone who adds a name
**Two different names are two things, and can't be merged.** Batches on `mixer` and on `the mixer`
have no recorded contact. Even a curly apostrophe or a Cyrillic `е` makes a new name, so look in the
list first, and type a new one instead of pasting it. If there are two already, use only one from then on.

- For equipment, clean it fully and log that. Then add steps under the agreed name to the batches that
  used the other and may still be on sale, or have touched or gone into one that is.
- For an ingredient, keep both declared until no batch on sale has the other.

## For whoever runs the server
`stet release` builds the server into out/. It needs `DATABASE_URL` and `ADMIN_TOKEN`, also reads
`HOST`, `PORT` and `HOSTS` (the names that it answers to), and creates its own tables. A build from
before components or retractions would ignore them, so stop it before anyone logs one. It won't start again.

A search reads back only about as far as residue could reach. These times are for four cores and ten
years of 150 batches a day. One more day at most about doubles them, and repeated declarations add little.

| The branch | One allergen | All 14 | Memory |
|-|-|-|-|
| Cleans everything nightly, and keeps nothing overnight | under 0.1 s | under 0.1 s | |
| Does the same, but keeps a starter in its own jar | 0.2 s | 0.2 s | 25 MB |
| Never fully cleans its ovens | 7 to 10 s | 12 to 21 s | 500 MB |
| Keeps a dough or a starter on shared equipment | 10 to 17 s | 17 to 27 s | 500 MB |

The cure for each limit below is to have every piece of equipment fully cleaned, with nothing carried
over, and to have that logged.

- **A search that has to go back over 21 such years gets 507,** and so do the other branches'
  alternatives. That's the 1 GiB that it may use, and it fails sooner if the server is short of memory.
  Allow 500 MB for each ten-year search that may run at once.
- **Alternatives search each other branch in turn, and give up at 60 s.** Five branches with those
  uncleaned ovens would be too many for all 14 allergens, and nine for one. Counter staff can still
  search one branch at a time.
- **Many slow searches at once hold up every other request,** since each keeps one of the 16 database
  connections that `SQL_POOL` sets. Staff should wait, and not ask again. If logging is held up, they
  should note the real times, and send them before anything that shared the equipment goes on sale.

## What's proved, and what's tested
The rules' numbers are those in NOTES.md. A *hazard* is an allergen that an ingredient contains or may
contain, or a missing declaration. A *path* is a chain of batches, in order of time, in which each went
into the next or shared equipment with it, with no full cleaning in between.

### Proved
The proofs start from the records that a search has gathered, and from the allergens that it read.

- An ingredient counts for exactly what was declared from its batch's first saved day through the
  last, or through the day of sale if that's later. It's undeclared exactly if no declaration had
  begun by the first (rule 1).
- A batch is warned of an avoided allergen, or a missing declaration, exactly if its own ingredient
  brings that hazard, or a path leads to it from a batch whose ingredient does. So second-hand contact
  counts, and so does all that a component had by its use (rules 1 to 4).
- Each warning names an ingredient that really brings the hazard, a batch that lists it, and the last
  equipment and component on a real path from there. Every such ingredient inside the batch, whether
  it's listed or came by components alone, is named (rule 4).
- A verdict is `contains` exactly if an ingredient inside the batch contains an avoided allergen, and
  `no_recorded_contact` exactly if there are no warnings. A product is shown under its worst batch's
  verdict, with each batch's own verdict and warnings.
- Another branch's offer has exactly the product's batches that have no warnings by that branch's
  records, and says truly whether there are others (rule 5).
- The part of the log that a search reads has the same paths to its batches as the whole log, if the
  database returns what it's asked for (rule 13).
- Apart from managers, the check for buyers admits only buyers, and the checks for a branch admit only
  its own bakers, or for a status its counter staff too (rule 6).
- When the days of some steps and uses are combined, they run from the earliest to the latest.
- Unless the buyer confirms it, a declaration is never saved behind the latest date that was found, and
  never drops an allergen of the one that was found in force (rule 8).

### Checked by Postgres at each commit
- A new batch has a component, or else an ingredient and a step, and nothing is ever taken out of it.
- Its days never shrink. When a step or a use is saved, they cover it and meet the limit (rule 7).
  Steps that older builds saved without days aren't compared.
- No batch is inside itself (rule 9). A retracted batch's own row never changes, and it gets no new
  use as a component (rules 10 and 11).
- Steps, uses and cleanings stay within one branch, and no step ends before it starts.

### Only tested
- Gathering the records is only tested: finding the batches on sale, their ingredients and
  declarations, the products and the other branches, and leaving out what was retracted (rule 10).
  src/main.tests compares whole replies with a plain model, after each of 1,400 random changes.
- So are reading the query, time zones, handing the verdicts between threads, a warning's wording,
  which of several causes it names, and that no suitable branch is left out. src/records.tests checks
  the database's part in rule 13, and that reading less changes no warning.
- The refusals are only tested, beyond what's above. That includes finding a buyer's earlier
  declarations (rule 8), retracting a batch that's in use (rule 11, which rule 3 depends on), leftovers
  (rule 12) and names. So are retries, staff who write at the same time, and a retracted batch's page.
- Tokens are only tested, and so is that each route has the right check. src/access.tests tries every
  route as each role and as another branch's staff.
- No proof says that a search gets an answer. test/years.py runs the built server on a year of records
  and on the largest requests, and slow/decade.py, which is run by hand, times ten years.
