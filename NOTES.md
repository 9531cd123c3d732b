# Notes

No question about the spec is open.

## Rules that must always hold
These hold whichever panes are closed, and all but the last whatever sizes are remembered.

1. The pane that I'm in is always visible, and nothing covers it. It has its minimum size if the
   screen has room for that.
2. A pane that forbids it never lies across a hinge or a fold, or under one.
3. No other pane is shown smaller than its minimum size, not counting what a hinge hides.
4. Panes stay on the screen, and only a sheet lies over another pane.
5. Going back always changes what I see, and never skips a step that would have.
6. What I'm told that going back will change is just what it changes.
7. Asking for a layout or its dividers, or dragging one, never crashes or hangs my app.
8. A divider that I drag lands exactly where I put it, or at the nearer end of the range that I was
   told. The other divider keeps its position, and no pane appears, disappears or changes mode.
9. A closed pane shows while I'm in it, and is put away otherwise. A pane that's put away takes no
   room, and the others sit just where they would in an app without it.
10. When I open a pane again, it has the item of its latest visit and the sizes that were remembered
    for it.
11. As I widen a window that no hinge crosses, or make it taller, with nothing else changed, the
    panes never return to an arrangement that they've left.
12. With no size remembered, I can't drag a divider so that a pane that's short of its preferred
    size gains, unless another pane ends up short, or shorter, of its own.

## Other rules

### Screens, needs and visits
- Hinges may overlap or be outside the screen. Those that touch count as one.
- A minimum of 0 counts as 1, and a preferred size below the minimum counts as the minimum.
- A pane that was never visited is shown with the empty item if there's room. Among such panes, the
  detail pane is offered room first, then the list.
- A new item in the same rectangle looks different, even the empty one, so going back to it is a
  step. Which pane is current doesn't show, so a step that changes only that is skipped.
- A closed pane that's current is laid out as if it were open, with its divider.

### Hinges and regions
- A hinge takes the place of the gap, so panes touch at a fold. For a margin, give the fold a
  thickness.
- Two panes side by side meet at a vertical hinge whenever they can, and two that are one above the
  other at a horizontal one. Between those two ways, less blank space wins, even if only the other
  meets at a hinge. Only three panes may pass one up, as README.md says.
- Of layouts that are equal by the README's order, the best has sizes nearest to those preferred.
  That also chooses the hinge at which two panes meet, even if it decides which is beside a third.
  Of more than four hinges, only the four nearest to their preferred sizes are compared. So on six
  equal panels, a list beside a detail pane that may straddle leaves the first blank.
- A pane that has a region to itself fills it, whatever size it prefers. One that may straddle fills
  all the regions that the others leave on its side. One that can't takes the largest there, and of
  equal ones the most central, and then the first in reading order.
- Panes never leave their order to use a blank page. If the detail pane only fits on a book's second
  page, the supporting pane hides, stacks or floats there, and the first stays blank.

### Sharing a region
- Panes that share a region grow toward their preferred sizes together, counting what they can see
  beyond a hinge. If there's too little for all, a side of the gap stops once its panes have theirs.
- The rest goes to the panes with no preferred size, or to all equally if each has one. It isn't
  balanced across a hinge, so with one at 800 of 1000, three small panes get 800, 100 and 100.
- Beside another pane, a stack has the largest of its panes' minimum widths and of their preferred
  ones. If either has no preferred width, it also takes a share of what's left. The same goes for
  the height of two panes that are side by side, above or below a third.
- If one of those two crosses a hinge, and the other would stay beyond it even with its share, that
  one stays on its page, and its preferred size doesn't count. So it may be short there, though it
  could be wider on the list's page if the list gave up room that it can spare.

### Stacks and sheets
- In a stack, the list goes above the detail pane, and the supporting pane below. If both of two
  panes may stack, the lower is the one that's `:stacked`.
- The detail pane is in a stack's column, but needn't be in its region. Beside a list that crosses a
  fold, it may end at the fold, with the supporting pane stacked below both.
- A pane that's stacked with two that are side by side lies above or below both. If it can't
  straddle, those two meet in its column of regions, which is the largest one that they can meet in.
- A sheet is centered at the bottom of the last region that suits its size best. With no preferred
  size, it's as wide as the region and half as tall. If it may straddle, and its minimum along an
  axis needs that, it takes the whole screen along that axis.
- Panes under a sheet take their remembered sizes, and the sheet ignores those. A pane that it would
  then cover completely is offscreen.

### Dividers and remembered sizes
- There's a divider wherever panes face each other across the gap within a region, even if the gap
  is 0. There's none at a hinge or a fold.
- A divider that parts the supporting pane from the detail pane is the supporting pane's. So is one
  across which it faces only the list, unless the detail pane reaches the supporting pane's end of
  that region. Any other is the list's.
- A divider's rectangle is the gap, from where panes first face each other across it to where they
  last do. Its position is that rectangle's left or top edge, in either reading direction.
- Every pane with an edge on a divider follows it. With the other divider held still, it stops where
  one of those would fall below its minimum, or lose its last unit in the divider's region.
- A pane that's only in line with a divider, beyond the end of its rectangle, doesn't follow it or
  hold it back. So if the list is on a laptop's top half, a pane on the bottom half stays put. Even
  with no drag, the divider moves on as far as rule 12 needs, so their edges may not line up.
- A drag remembers the width or height that it gave the divider's own pane, not counting what a
  hinge hides. If the other divider wasn't at its remembered size, that size becomes the one shown.
- Remembered sizes have no say in which panes are chosen, their modes or their regions. A divider
  with none stays put, and a size that doesn't fit, or has no divider here, is still remembered.
- If both sizes can't be had, the supporting pane gives way first, as far as its divider can go, and
  then the list.
