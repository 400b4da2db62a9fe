# Notes

## Open questions about the spec
None.

## What must always hold
1. I'm never told that a batch suits me if an ingredient that it lists was declared to have, or
   maybe have, something that I avoid on any day from its start through its day of sale.
2. I'm never told that a batch suits me if it followed something that I avoid on shared equipment,
   with no full cleaning in between, however long ago that was and whichever was logged first.
3. I'm never told that a batch suits me if one of its ingredients has no declaration.
4. Every warning names the ingredient or the earlier batch that caused it, and a batch with no
   recorded contact gets no warning.
5. I'm only sent to another branch for a batch that suits me by that branch's own records.
6. Only buyers record declarations, and only a branch's own bakers log its work. A manager may do
   either.
7. No request saves a step or a use that leaves a batch's dates more than 180 days apart.
8. A declaration is never saved behind a later-dated one unless the buyer said that it's backdated.
9. I'm never told that a batch suits me if a batch that went into it, at any depth, was unsuitable
   for me by then, whichever was logged first.
10. I'm never warned of something that couldn't have reached the batch, and each warning names its
    real cause.
11. No batch is ever inside itself, even when two bakers write at once.
12. A retracted batch is never listed in a search, or offered at another branch.
13. I can always see what a retracted batch said, and who retracted it.
14. No new declaration drops an allergen unless the buyer said so, even when two buyers write at once.
15. Leftovers get everything that their batch was known to have when they were logged.
16. A batch that's in a standing one, which is one that isn't retracted, can't be retracted. A retracted
    one can't be used.
17. Making a search quicker or smaller never changes a verdict or a warning.

## Other rules
- The allergens are the 14 of UK and EU law. Any other name is refused.
- An allergen travels second-hand. If a plain dough picks up sesame in the mixer, and then goes on a
  clean tray, the tray has sesame too.
- An undeclared ingredient could hold anything, so the batches that follow it on the equipment are
  warned about too.
- A product whose batches differ goes with its worst batch. Each batch still shows its own verdict.
- A batch is sold on one day, at the branch that made it. A `kitchen` batch has a day too, but isn't
  listed or offered.
- A batch gets all that a component has by `used_at`, ties included, and leaves it on equipment at
  steps that end then or later. The component's ingredients, and those of its own components, are
  inside the batch. What any of them picked up from equipment is only exposure. Nothing passes later,
  or back into the component, and a component's status makes no difference.
- A use is refused if its component is another branch's, is retracted or hadn't started, if it's in the
  future, or if it would put a batch inside itself, whatever the times. An exact repeat is saved once.
- A batch starts at its first step, or at its first component's use if that's earlier.
- The order of work comes from the times that bakers give. A time needs its UTC offset, and can't be
  in the future, so work is logged once it's done.
- A cleaning only counts if it finished after one step ended and before the next began. One that ties
  with a step, or falls inside one, doesn't. Batches that are on a piece of equipment together, even
  for an instant, expose each other. A partial cleaning is logged, and removes nothing.
- A supplier's "may contain" and a missing declaration both put a batch in `possibly_exposed`.
- A declaration is in force from its date until the next one's. One with a past date changes the
  answers for batches already made. A later one for the same date replaces it. While old stock is in
  use beside a new recipe, the buyer has to record the two as separate ingredients.
- What a declaration drops is only checked against the one in force on its own date, as it's saved.
  So a later-dated one that's already saved still ends an allergen that a backdated one adds.
- A declaration can't be dated more than 180 days after today, by UTC. One that's already saved with
  such a date stays, and counts as its ingredient's latest.
- A batch gets the declarations of every day from its start through the last of its dates. That holds
  for all the ingredients that it lists, however they were logged, and for what it leaves on equipment
  or passes to another batch at any time. So it may blame an ingredient that went in before its recipe
  changed, and using a leftover can add a warning to the day on which it was first sold.
- A component's ingredients go by the days of the batch that lists them, and not by those of a batch
  that it went into. So if custard is last used on the 5th, in tarts for sale on the 6th, they aren't
  warned of what its milk declares from the 6th.
- A batch needs a component, or else at least one ingredient and one step. It can't be for sale before
  it was started.
- A batch's dates are its day of sale, the days on which its steps start and end, and the days on which
  it took a component or was used as one, all by the branch's clock. If they're too far apart, the
  request gets 400 with both ends. Its `field` is `steps` if its steps do that without its uses, even if
  a step is also in the future, backwards or after the sale, and otherwise `components`. Additions are
  checked with the whole batch. One that's already saved with such dates still counts, and takes
  ingredients, but no steps or uses.
- Nothing can be taken out of a batch. To correct one, log the right batch, and then retract the
  wrong one. A withdrawn batch isn't listed or offered, but what it left on the equipment stays until
  a full cleaning.
- Searches and offers answer as if a retracted batch had never been logged, on every day and whatever
  its status. It leaves nothing on equipment, carries nothing from one piece to another, and doesn't
  stop a cleaning from counting. Only the days that it added to its components' dates stay.
- Whoever may retract a cleaning may retract a batch. It can't be undone, and a repeat changes nothing.
  A retracted batch keeps its status, takes no additions, and stays in the list of batches and in its
  components' `used_in`.
- A retracted cleaning stays in the log, and doesn't count.
- If several earlier batches brought the same hazard, the warning names the first to reach the batch.
  That exposure is left out if an ingredient inside the batch brings the same hazard.
- An ingredient inside a batch is named once for each hazard that it brings, however many components
  have it. The batch's own come first.
- Another branch is offered even if only some of a product's batches suit, and the reply says so.
- A search needs at least one allergen, and is refused if its query has a name that the route doesn't
  take. What a customer avoids isn't saved or logged.
- The admin's only token is `ADMIN_TOKEN`. No route can replace it or revoke it.
- Names are unique among branches, among products, among one supplier's ingredients and among one
  branch's equipment. A new one has to differ by more than case, invisible characters, the kind or
  number of its spaces, or how an accent was typed.
