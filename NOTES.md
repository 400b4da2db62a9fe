# Notes

## Open questions about the spec
None.

## What must always hold
1. I'm never told that a batch suits me if an ingredient that it lists has no declaration, or was
   declared to have, or maybe have, something that I avoid on any day from its start through its sale.
2. I'm never told that a batch suits me if it followed something that I avoid on shared equipment,
   with no full cleaning in between, however long ago that was and whichever was logged first.
3. I'm never told that a batch suits me if a batch that went into it, at any depth, was unsuitable
   for me by then, whichever was logged first.
4. I'm never warned of something that couldn't have reached the batch, and each warning names the
   ingredient or the earlier batch that really caused it.
5. I'm only sent to another branch for a batch that suits me by that branch's own records.
6. Only buyers record declarations, and only a branch's own bakers log its work. A manager may do
   either.
7. No request saves a step or a use that leaves a batch's dates more than 180 days apart.
8. No declaration is saved behind a later-dated one, or drops an allergen, unless the buyer said so,
   even when two buyers write at once.
9. No batch is ever inside itself, even when two bakers write at once.
10. A retracted batch is never listed in a search or offered at another branch, but I can always see
    what it said, and who retracted it.
11. A batch that isn't retracted never has a retracted component.
12. Leftovers get everything that their batch was known to have when they were logged.
13. However little of the log a search reads, its verdicts and warnings are those of the whole log.

## Other rules
### Equipment
- The order of work comes from the times that bakers give. A time needs its UTC offset, and can't be
  in the future.
- A cleaning only counts if it finished after one step ended and before the next began, with no tie.
  A partial or retracted cleaning stays in the log, and removes nothing.
- Batches that are on a piece of equipment together, even for an instant, expose each other.
- An undeclared ingredient could hold anything, so the batches that follow it are warned too.

### Batches
- A batch starts at its first step, or at its first component's use if that's earlier. It can't be
  for sale before that day. Days go by the branch's clock.
- If a batch's dates are too far apart, the `field` is `steps` if its steps do that without its uses,
  even if a step is wrong in another way too, and otherwise `components`. A batch that was saved with
  such dates takes ingredients, but no steps or uses.
- A batch gets all that a component has by `used_at`, ties included, and leaves it on equipment at
  steps that end then or later. Nothing passes back, and a component's status makes no difference.
- An exact repeat of a use is saved once. A loop is refused whatever its times. A batch's page has its
  `components`, and the batches that it was `used_in`, retracted or not.
- A new batch is only the leftovers of those components whose `day` is before its own.
- Retracting a batch again changes nothing, and it keeps its status.

### Declarations
- The allergens are the 14 of UK and EU law. Any other name is refused.
- A declaration is in force from its date until the next one's, so one with a past date changes the
  answers for batches already made. A later one for the same date replaces it.
- Moving an allergen between `contains` and `may_contain` doesn't drop it. A drop is checked after the
  date, and only on the declaration's own date. So a later-dated one that's already saved still ends an
  allergen that a backdated one adds.
- A batch's declarations hold for all that it leaves on equipment or passes on, at any time. So it may
  blame an ingredient that went in before its recipe changed, and using a leftover can add a warning to
  the day on which it was first sold.
- A component's ingredients go by its own days. So if custard is last used on the 5th, in tarts for
  sale on the 6th, they aren't warned of what its milk declares from the 6th.

### Searches
- A search needs at least one allergen, and is refused if its query has a name that the route doesn't
  take. What a customer avoids isn't saved or logged.
- If several earlier batches brought the same hazard, the warning names the first to reach the batch.
  That exposure is left out if an ingredient inside the batch brings the same hazard.
- An ingredient inside a batch is named once for each hazard that it brings, however many components
  have it. The batch's own come first.

### Accounts and names
- The admin's only token is `ADMIN_TOKEN`. No route can replace it or revoke it.
- Names are unique among branches, among products, among one supplier's ingredients and among one
  branch's equipment. A new one has to differ by more than case, invisible characters, the kind or
  number of its spaces, or how an accent was typed.
