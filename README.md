# Allergens Branch by Branch

An HTTP service on Postgres for a bakery with several shops. Buyers record suppliers' declarations,
and bakers log batches and cleanings. Counter staff give the allergens that a customer avoids, and
get the day's products in three groups: `contains`, `possibly_exposed` and `no_recorded_contact`.
Each warning names its cause, and a second question finds other branches with a suitable batch.

The answers are only as good as the log. NOTES.md has the rules, and what we decided where the brief
is silent.

## Running it

Postgres 14 or later has to be installed.

    export ADMIN_TOKEN=$(openssl rand -hex 16)
    stet run        # serves http://127.0.0.1:8080, on a development database

`stet release` builds it into out/. That needs `DATABASE_URL` and `ADMIN_TOKEN`, and also reads
`HOST`, `PORT` and `HOSTS` (the names that it answers to). It creates its own tables.

Here a bun follows sesame bagels through a mixer, on a new database:

    api() { path=$1; shift; curl -s -H "Authorization: Bearer $ADMIN_TOKEN" "127.0.0.1:8080$path" "$@"; echo; }
    api /branches --json '{"name": "Quay", "time_zone": "Europe/London"}'
    api /branches/1/equipment --json '{"name": "mixer"}'
    api /products --json '{"name": "bagel"}'
    api /products --json '{"name": "bun"}'
    api /ingredients --json '{"name": "flour", "supplier": "Stone Mill"}'
    api /ingredients --json '{"name": "seed mix", "supplier": "Stone Mill"}'
    api /ingredients/1/declarations --json '{"effective_from": "2027-01-01", "contains": ["gluten"], "may_contain": []}'
    api /ingredients/2/declarations --json '{"effective_from": "2027-01-01", "contains": ["sesame"], "may_contain": []}'
    api /branches/1/batches --json '{"product_id": 1, "day": "2027-01-05", "ingredient_ids": [1, 2],
      "steps": [{"equipment_id": 1, "started_at": "2027-01-05T05:00:00Z", "ended_at": "2027-01-05T05:10:00Z"}]}'
    api /branches/1/batches --json '{"product_id": 2, "day": "2027-01-05", "ingredient_ids": [1],
      "steps": [{"equipment_id": 1, "started_at": "2027-01-05T05:30:00Z", "ended_at": "2027-01-05T05:40:00Z"}]}'
    api '/branches/1/search?avoid=sesame&avoid=milk&day=2027-01-05'

The bagel is under `contains`. The bun is under `possibly_exposed`, with the warning "Shared the
mixer with batch 1 (bagel), made with seed mix from Stone Mill, which contains sesame." Log a full
cleaning between the two, and it moves to `no_recorded_contact`:

    api /branches/1/cleanings --json '{"equipment_id": 1, "kind": "full", "finished_at": "2027-01-05T05:20:00Z"}'
    api '/branches/1/search?avoid=sesame&avoid=milk&day=2027-01-05'

## Routes

Every route but `GET /healthz` takes a bearer token. `ADMIN_TOKEN` is a manager's, and a manager may
do everything. Bakers and counter staff write only at their own branch. B is `/branches/:branch_id`.

| Route | Who | Takes |
|-|-|-|
| `GET B/search` | any staff | `avoid`, once for each allergen, and `day` (today at the branch if left out) |
| `GET B/alternatives` | any staff | the same, and `product_id` to ask about one product |
| `GET /allergens`, `/branches`, `/products`, `/ingredients`, `/ingredients/:id/declarations` | any staff | |
| `GET B/equipment`, `B/cleanings`, `B/batches`, `B/batches/:id` | any staff | `day`, to narrow the batches |
| `POST /ingredients` | buyer | `name`, `supplier` |
| `POST /ingredients/:id/declarations` | buyer | `effective_from`, `contains`, `may_contain` |
| `POST B/equipment` | baker | `name` |
| `POST B/batches` | baker | `product_id`, `day` (when it's for sale), `ingredient_ids`, `steps` |
| `POST B/batches/:id/additions` | baker | more `ingredient_ids` or `steps` |
| `PUT B/batches/:id/status` | baker, counter | `status`: `withdrawn` or `on_sale` |
| `POST B/cleanings` | baker | `equipment_id`, `kind` (`full` or `partial`), `finished_at` |
| `POST B/cleanings/:id/retract` | baker | |
| `POST /branches` | manager | `name`, `time_zone` |
| `POST /products` | manager | `name` |
| `GET`, `POST /accounts` | manager | `name`, `role` (`counter`, `baker`, `buyer` or `manager`), and `branch_id` for the first two |
| `POST`, `DELETE /accounts/:id/token` | manager | nothing. They issue a new token, or revoke it |

Adding a row answers 201 with its `id`, and a retry with the same `Idempotency-Key` header doesn't
add it again. A list has up to 200 `items`, and if there are more, a `next` to pass as `after`. A
refusal has an `error`, and a `field` if one is at fault. A body may have up to 64 KiB.

A warning has a `message`, a `reason` (`contains`, `may_contain` or `undeclared`), the `allergen`
unless it's undeclared, and the `ingredient`. If it came by equipment, `via` has the `equipment`, the
time, the `earlier_batch` that left it there and the `source_batch` that had the ingredient.

A search reads back only as far as residue could reach. With ten years of 60 batches a day, that took
under 0.05 s at a branch that's cleaned every night, and 5 s at one that never cleaned its ovens.

## What's proved, and what's tested

Proved, of the code that judges a batch from the records that it's given:
- An ingredient counts for exactly what was declared on the days its batch was worked on. It counts
  as undeclared exactly when no declaration had begun by the first of them.
- A batch gets a warning for each avoided allergen that its ingredients contain or may contain, and
  for having an undeclared ingredient. It also gets one if it followed such a batch on some
  equipment, or shared it, with no full cleaning in between.
- Tracing residue misses no second-hand contact. That the trace becomes a warning is only tested.
- Each warning names an ingredient that's really in the batch that it blames, and that really has
  that allergen or lacks a declaration. None is about an allergen that the customer doesn't avoid.
- A batch counts as suitable exactly when it has no warnings, and a product exactly when none of its
  batches has any.

Only tested:
- That no contact is reported where there was none, and that the equipment and the earlier batch in
  a warning are the right ones. This is compared with a model that plays the day minute by minute.
- Reading the right records from the database, going far enough back, and time zones.
- Putting the verdicts into the replies, their wording, and the choice of other branches.
- Who may do what, retries, bakers logging at the same time, and that a batch is saved whole or not
  at all.

Postgres itself refuses a step or a cleaning on another branch's equipment.
