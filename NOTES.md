# Notes

## Open questions
- **Does a sheet make the pane under it too small?** We say no: a companion's minimum is about the
  rectangle that it's laid out in. So a sheet that's 799 high leaves 1 unit in sight of a pane that
  needs 300. The alternative is to send that pane offscreen. An app that disagrees can leave
  `:float` out.
- **Does a new item in the same rectangle look different?** We say yes. Going back from one message
  to the one before is a step, and so is going back from a message to an empty detail pane. Which
  pane is current doesn't show, so a step that changes only that is skipped.
- **What if hinges and insets leave no screen at all?** The current pane can't be visible then, so
  the call fails, and doesn't return an empty rectangle.
- **Should the panes' sizes be balanced when none has a preferred size?** We don't compare them. So
  with a hinge at 800 of 1000, three small panes get 800, 100 and 100, and not 400, 400 and 200. A
  preferred size settles it.
- **May panes leave their order to use a blank page?** We say no. If the detail pane only fits on a
  book's second page, the supporting pane hides, stacks or floats there, and the first stays blank.
- **Is a hinge or less blank space more important to two panes?** We say less blank, when the choice
  is between side by side and one above the other. It takes two hinges for these to disagree.
- **Does the detail pane have to be in a stack's own region?** We only ask for its column. Beside a
  list that crosses a fold, it may end at the fold, with the supporting pane stacked below both. The
  alternative is to shrink it, or to hide the supporting pane.
- **Do screens with five or more hinges on one axis matter?** We assume not, and compare only four,
  so that the time doesn't grow as the cube of their number. On six equal panels, a list beside a
  detail pane that may straddle takes the second, and the first stays blank.

## Rules that must always hold
1. The pane that I'm in is always visible, and nothing covers it. It has its minimum size if the
   screen has room for that.
2. A pane that forbids it never lies across a hinge or a fold, or under one.
3. No other pane is shown smaller than its minimum size, not counting what a hinge hides.
4. Panes stay on the screen, and only a sheet lies over another pane.
5. Going back always changes what I see, and never skips a step that would have.
6. What I'm told that going back will change is just what it changes.
7. Asking for a layout never crashes or hangs my app.

## Other rules
- A pane that was never visited is shown with the empty item if there's room. Among such panes, the
  detail pane is offered room first, then the list.
- A pane keeps the item of its latest visit, whatever other panes have shown since.
- A minimum of 0 counts as 1, and a preferred size below the minimum counts as the minimum.
- A hinge takes the place of the gap, so panes touch at a fold. For a margin, give the fold a
  thickness.
- Hinges may overlap or be outside the screen. Those that touch count as one.
- Panes that share a region grow toward their preferred sizes together. The rest goes to those with
  no preferred size, or to all equally if each has one.
- A pane that has a region to itself fills it, whatever size it prefers. One that may straddle fills
  all the regions that the others leave on its side.
- A pane that can't straddle takes the largest region on its side. Of equal ones it takes the most
  central, and then the first in reading order.
- Of the layouts that fit, the best has the fewest stacks, then the least blank space, then the
  fewest straddling panes, and then sizes nearest to those preferred. Where two panes could meet at
  more than four hinges, the four that are nearest to their preferred sizes are compared.
- Two panes side by side meet at a vertical hinge whenever they can, and two that are one above the
  other at a horizontal one. Three may pass one up, for a better layout or so that all of them fit.
- A stack is always in the detail pane's column. The list goes above, and the supporting pane below.
  If both of two panes may stack, the lower is the one that's `:stacked`.
- A pane that's stacked with two that are side by side lies above or below both. If it can't
  straddle, those two meet in its column of regions, which is the largest one that they can meet in.
- Beside another pane, a stack has the largest of its panes' minimum widths and of their preferred
  ones. If either has no preferred width, it also takes a share of what's left.
- A sheet is centered at the bottom of the last region that suits its size best. With no preferred
  size, it's as wide as the region and half as tall. If it may straddle, and its minimum along an
  axis needs that, it takes the whole screen along that axis.
- A pane that a sheet would cover completely is offscreen.
