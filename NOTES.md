# Notes

## Open questions
- **Should a pane leave its page to get its preferred size?** A pane in a stack may be short on a
  page of its own, though it could be wider on the list's page if the list gave up room that it can
  spare. We leave it where it is, since no drag could help it and moving it would leave more blank.

## Rules that must always hold
These hold whichever panes are closed, and all but the last whatever sizes are remembered.

1. The pane that I'm in is always visible, and nothing covers it. It has its minimum size if the
   screen has room for that.
2. A pane that forbids it never lies across a hinge or a fold, or under one.
3. No other pane is shown smaller than its minimum size, not counting what a hinge hides.
4. Panes stay on the screen, and only a sheet lies over another pane.
5. Going back always changes what I see, and never skips a step that would have.
6. What I'm told that going back will change is just what it changes.
7. Asking for a layout or its dividers, or dragging one, never crashes or hangs my app.
8. A divider that I drag lands exactly where I put it, or at the nearer end of the range that I was
   told. The other divider keeps its position, and no pane appears, disappears or changes mode.
9. A closed pane shows while I'm in it, and is put away otherwise. A pane that's put away takes no
   room, and the others sit just where they would in an app without it.
10. When I open a pane again, it has the item of its latest visit and the sizes that were remembered
    for it.
11. As I widen a window that no hinge crosses, or make it taller, with nothing else changed, the
    panes never return to an arrangement that they've left.
12. With no size remembered, I can't drag a divider so that a pane that's short of its preferred
    size gains, unless another pane ends up short, or shorter, of its own.

## Other rules
- A pane that was never visited is shown with the empty item if there's room. Among such panes, the
  detail pane is offered room first, then the list.
- A pane keeps the item of its latest visit, whatever other panes have shown since.
- A new item in the same rectangle looks different. So going back from one message to the one before
  is a step, and so is going back from a message to an empty detail pane. Which pane is current
  doesn't show, so a step that changes only that is skipped.
- If hinges and insets leave no screen at all, a call fails, and doesn't return an empty rectangle.
- A minimum of 0 counts as 1, and a preferred size below the minimum counts as the minimum.
- A hinge takes the place of the gap, so panes touch at a fold. For a margin, give the fold a
  thickness.
- Hinges may overlap or be outside the screen. Those that touch count as one.
- Panes that share a region grow toward their preferred sizes together. The rest goes to those with
  no preferred size, or to all equally if each has one.
- What a pane can see beyond a hinge counts toward its preferred size. If there's too little room
  for every preferred size, a side of the gap stops growing once all its panes have theirs.
- Sizes aren't balanced among panes that have no preferred size. With a hinge at 800 of 1000, three
  small panes get 800, 100 and 100, and not 400, 400 and 200.
- Panes never leave their order to use a blank page. If the detail pane only fits on a book's second
  page, the supporting pane hides, stacks or floats there, and the first stays blank.
- A pane that has a region to itself fills it, whatever size it prefers. One that may straddle fills
  all the regions that the others leave on its side.
- A pane that can't straddle takes the largest region on its side. Of equal ones it takes the most
  central, and then the first in reading order.
- Of layouts that are equal by the README's order, the best has sizes nearest to those preferred.
  That also chooses the hinge at which two panes meet, even if it decides which is beside a third.
- Where two panes could meet at more than four hinges, the four that are nearest to their preferred
  sizes are compared. So on six equal panels, a list beside a detail pane that may straddle leaves
  the first blank.
- Two panes side by side meet at a vertical hinge whenever they can, and two that are one above the
  other at a horizontal one. Three may pass one up, for a better layout or so that all of them fit.
- Between side by side and one above the other, two panes take the layout with less blank space,
  even if only the other meets at a hinge.
- A stack is always in the detail pane's column. The list goes above, and the supporting pane below.
  If both of two panes may stack, the lower is the one that's `:stacked`.
- The detail pane needn't be in a stack's own region. Beside a list that crosses a fold, it may end
  at the fold, with the supporting pane stacked below both.
- A pane that's stacked with two that are side by side lies above or below both. If it can't
  straddle, those two meet in its column of regions, which is the largest one that they can meet in.
- Beside another pane, a stack has the largest of its panes' minimum widths and of their preferred
  ones. If either has no preferred width, it also takes a share of what's left. The same goes for
  the height of two panes that are side by side, above or below a third.
- If one of those two crosses a hinge, and the other would stay beyond it even with its share, that
  one's preferred size doesn't count. So it may be short on its page, while the list has room to
  spare.
- A sheet is centered at the bottom of the last region that suits its size best. With no preferred
  size, it's as wide as the region and half as tall. If it may straddle, and its minimum along an
  axis needs that, it takes the whole screen along that axis.
- A companion's minimum is about the rectangle that it's laid out in, whatever a sheet covers. So a
  sheet that's 799 high may leave 1 unit in sight of a pane that needs 300.
- A pane that a sheet would cover completely, once it has its remembered size, is offscreen.

### Dividers and remembered sizes
- There's a divider wherever panes face each other across the gap within a region, even if the gap
  is 0. There's none at a hinge or a fold, and none is listed while a sheet shows.
- A divider that parts the supporting pane from the detail pane is the supporting pane's. So is one
  across which it faces only the list, unless the detail pane reaches the supporting pane's end of
  that region. Any other is the list's.
- A divider's rectangle is the gap, from where panes first face each other across it to where they
  last do. Its position is that rectangle's left or top edge, in either reading direction.
- Every pane with an edge on a divider follows it. With the other divider held still, it stops where
  one of those would fall below its minimum, or lose its last unit in the divider's region.
- A pane that's only in line with a divider, beyond the end of its rectangle, doesn't follow it or
  limit its range. So if the list is on a laptop's top half, a pane on the bottom half stays put.
- Nor does such a pane hold back one that's short of its preferred size. Once the layout is chosen,
  the divider moves on without it as far as rule 12 needs, so their edges may not line up.
- A drag remembers the width or height that it gave the divider's own pane, not counting what a
  hinge hides. If the other divider wasn't at its remembered size, that size becomes the one shown.
- A drag fails only when and as asking for the layout would, and isn't a step in the history.
- Remembered sizes apply last, so they have no say in which panes are chosen, their modes or their
  regions. Each divider moves as near as it can to its pane's size, and one with none stays put.
- If both sizes can't be had, the supporting pane gives way first, as far as its divider can go, and
  then the list.
- A size that doesn't fit, or has no divider on this screen, is still remembered.
- Panes under a sheet take their remembered sizes, and the sheet ignores them.
- Going back compares and returns layouts with the sizes applied.

### Closed panes
- A closed pane that's current is laid out as if it were open, with its divider, and stays closed.
- A pane that's put away has no divider, and no drag changes its remembered sizes.
- Going back stops at a closed pane's visit if it looks different, unless the app has dropped it.
- Closing isn't a step. Going back compares and returns layouts with the same panes closed.
- Closing a pane that the app lacks changes nothing, so a visit to that pane still fails.
