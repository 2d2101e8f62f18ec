# Notes

## Open questions
- **Can one marker cover another?** SPEC.md only speaks of panels, so only panels and the screen's
  edges hide a marker. The supplier has to draw the required markers on top. As places can't crowd
  each other out, the widest allowed zoom often wins.
- **What gain is worthwhile?** Only the supplier knows the scale of the weights, so a drive has to
  give `min_gain`, in units of weight.
- **May a drive move for no gain?** It does when staying would clip or cover a required marker,
  since that rule says "never".

## Rules that must always hold
1. The car, the next turn and any other required marker are never clipped or covered, in a new view
   or in one that's kept.
2. If no view is possible, I'm told so. I'm never told so when there is one.
3. No whole-pixel center at an allowed zoom scores more than a newly chosen view.
4. A view's score is the weight of the places that it shows whole. A partly hidden one earns nothing.
5. During a drive, the map moves only if it has to or the gain is worthwhile, and then it does move.
