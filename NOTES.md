# Notes

## Rules that must always hold
1. The car, the next turn and any other required marker are never clipped or covered by a panel, in
   a new view or in one that's kept.
2. No required marker overlaps another if any allowed view would keep them all apart and clear of the
   panels and edges. When they do overlap, I'm told.
3. If no view is possible, I'm told so. I'm never told so when there is one.
4. No view that may be used (README.md says which) scores more than a newly chosen one.
5. At every step, in a new view or a kept one, the score is the weight of just those places that no
   edge, panel or required marker hides any part of. With `declutter`, only leaders count.
6. During a drive, the map moves only if it has to or the gain is worthwhile, and then it does move.
7. With `declutter`, no two shown places ever crowd each other.
8. With `declutter`, at each allowed zoom every place is in exactly one group, and a leader at one
   allowed zoom is a leader at every closer one. A favorite can only ever join another favorite, however
   heavy the ordinary places around it are. A leader weighs at least as much as each place in its group,
   unless it's a favorite and that place isn't.
9. Groups depend on neither the center nor the step. No place takes over from a hidden leader.
10. Being a favorite changes only the groups. It earns nothing more, and the view needn't show it.

In these rules, a panel covers just what [README.md](README.md#panels) says that it does.

## Other rules
- Of views with the same score, the closest zoom wins, and then the one with the narrowest box around
  the required markers. That box varies where a screen that shows more than half of the world has room
  for the turn on either side of the car. Next comes the center that's nearest to putting the box in the
  middle of the screen, then the northern one, and then the western.
- A marker may touch a panel or the screen's edge. To keep a margin, give it a larger box.
- A required point that's given twice overlaps itself.
- Where the map is narrower than the screen, markers at its opposite ends don't overlap.
- A new view doesn't give up score for room ahead of the car. So it may have a required marker at the
  very edge, and a drive can be forced to move at every step, whatever `min_gain` is.
- An impossible step doesn't end a drive, and the last view before it can be kept after it.
- A drive with no steps prints nothing, and exits with 0.
- A center may be north or south of the map's edge. Its `lat` is then beyond 85.051129, and far
  enough out it rounds to 90 degrees, so that only `y` is exact.
- Places may share a name, and `shown` includes those of weight 0.
- A place whose marker is too large for the screen still crowds others, and may lead them.
