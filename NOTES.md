# Notes

## Open questions about the spec
- **Does an allergen travel second-hand?** A plain dough picks up sesame in the mixer, and then goes
  on a clean tray. The spec doesn't say whether the tray now has sesame. We take the safer reading,
  that it does. This warns about more batches than the other reading would.
- **Does an undeclared ingredient affect later batches?** The spec only names its own batch. It could
  hold anything, so we warn about the batches that follow it on the equipment too.
- **Where does a product go if its batches differ?** With its worst batch, so that nobody picks the
  wrong bun off a mixed shelf. Each batch still shows its own verdict.
- **Which allergens?** The 14 of UK and EU law. Any other name is refused.
- **Goods that keep, travel or go into other goods.** A batch is sold on one day, at the branch that
  made it. Nothing links a batch of custard to the tarts that it fills, so a baker has to list the
  custard's ingredients and steps with the tarts.

## What must always hold
1. I'm never told that a batch suits me if one of its ingredients has, or may have, something that I
   avoid, going by the declaration for the day it was made.
2. I'm never told that a batch suits me if it followed something that I avoid on shared equipment,
   with no full cleaning in between, however long ago that was and whichever was logged first.
3. I'm never told that a batch suits me if one of its ingredients has no declaration.
4. Every warning names the ingredient or the earlier batch that caused it, and a batch with no
   recorded contact gets no warning.
5. I'm only sent to another branch for a batch that suits me by that branch's own records.
6. Only buyers record declarations, and only a branch's own bakers log its work. A manager may do
   either.
