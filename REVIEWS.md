# Reviews

## 2027-01-09, at f1e2153

This second review compared answers as one argument changes, which the first didn't. It found one
new bug, and another way to get the first review's, which is still open. No rule that must always
hold was seen to break.

### Bug: the panes jump back and forth between two layouts while a window is resized

It needs no hinge. It was seen with three panes that fit in two different stacks.

```stet
side = Needs { min_width: 280, preferred_width: 320, when_crowded: :stack }
app = App {
  list: side,
  detail: Needs { min_width: 360, preferred_width: 600 },
  supporting: side,
  gap: 24,
}
history = [Visit { pane: :list }, Visit { pane: :detail }]
// Call arrange on Screen { width, height: 800 }, for each width from 664 to 967.
```

| Width | List | Detail | Supporting |
|-|-|-|-|
| 901 | 563x388 at (0, 0), stacked | 563x388 at (0, 412) | 314x800 at (587, 0) |
| 902 | 314x800 at (0, 0) | 564x388 at (338, 0) | 564x388 at (338, 412), stacked |
| 903 | 564x388 at (0, 0), stacked | 564x388 at (0, 412) | 315x800 at (588, 0) |

- **The right answer** keeps one of the two layouts as the window widens, or changes over at some
  width and stays changed. Either is fine at any one width, and no written rule covers this. But
  README.md says to call again whenever the screen changes, so a user who drags the window's edge
  sees every pane flicker, and no owner would want that.
- **`arrange` changes over 103 times** in those 304 widths, and at every unit from 944 to 967. The
  current pane jumps from one corner of the window to the opposite one each time. A remembered
  `list_width` of 300 applies at 902, and not at 901 or 903.

Heights do it too. Take a width of 1114, a gap of 8 and visits to list, detail and supporting. The
list needs 480x400, prefers 560x600 and stacks. The detail pane needs 600x200, prefers a height of
600 and stacks. The supporting pane needs 360x400, and prefers 560x600. The layout changes over at
every height from 1146 to 1208.

It showed in 11 of 750 random apps whose list and supporting pane both stack, and in none of 750
where only the supporting pane does. The app of the ticket's cases didn't show it.

### Bug: the first review's wrong share also happens on an ordinary book

That review saw it only with a very uneven fold, beside a pane that may not cross it. Here the hinge
is in the middle, with a bar on one side, and the answer is the same if the list may straddle too.

```stet
screen = Screen {
  width: 840,
  height: 700,
  hinges: [Hinge.vertical(400, 40)],
  insets: Insets { right: 48 },
}
app = App {
  list: Needs { min_width: 160, preferred_width: 320 },
  detail: Needs { min_width: 240, preferred_width: 400, may_straddle: true },
  supporting: Needs { min_width: 360, when_crowded: :stack },
  gap: 24,
}
history = [Visit { pane: :list }, Visit { pane: :detail }]
```

- **The right answer** has the list's divider from 320 to 328, where both panes have their preferred
  widths. NOTES.md says that they grow toward those together before the rest is shared. With a
  `list_width` of 320, `arrange` does give that layout, with the supporting pane unmoved.
- **`arrange` puts the divider at 267.** The list is 53 short. The detail pane is 501x338 at
  (291, 0), of which 461 can be seen, so it's 61 over.

### For the owner to decide

NOTES.md gives both of these, so neither is counted as a bug. Each was tried.

1. **A pane with no minimum height can be left a thin strip, though there's room beside the other.**
   Take the first app in README.md, with visits to list and detail, on 700x840 with a horizontal
   fold at 420. If a keyboard makes the bottom inset 400, the list is 700x420, and the detail pane,
   which the user is in, is 700x20. Side by side, both would be 420 high, but that leaves the strip
   blank. A `min_height` avoids it, and neither of the README's programs sets one.
2. **A preferred width that a pane can't have still takes room from the list.** On 840x700 with a
   vertical fold at 420 and a gap of 24, the list needs 160 and prefers 400, the detail pane needs
   480 and may straddle, and the supporting pane needs 400 and stacks. If that one prefers 420, the
   list gets 336. If it prefers 800, the list gets 235, though the supporting pane is still 420 wide.

### What else was tried

All of it went through a caller that isn't committed, and found nothing more.

- 2,800 random apps, each resized through 1,200 widths or heights, with and without hinges.
- 100,000 random apps on phones, tablets, books, laptops and three-part screens, with sizes, marks
  and both directions. The answer is the same when the insets shift the screen, when hinges are
  split, repeated or added outside it, when a hidden pane is closed, and when the sizes that are
  shown are remembered.
- 97,000 apps made by cutting a screen in three, with up to nine hinges on each axis. All three
  panes were shown, except in some stacks that come under NOTES.md's rule about a stack's column.
- 200,000 apps with odd remembered sizes. No divider was without length, or lay over a pane or the
  other divider. Dragging one away and back restored the layout in all 108,000 that had one.
- 400,000 apps, for a divider with a pane short of its preferred size on one side and room to spare
  on the other. That gave the second bug, and the second point for the owner.
- A layout with one hinge took 4 µs. Going back over 100,000 visits that look the same, with an item
  of 100 KB showing, took 0.7 s.

## 2027-01-09, at 7822d47

One bug was found, and it's minor: some panes get the wrong share of the room. No rule that must
always hold was seen to break.

### Bug: a pane is left below its preferred size while its neighbors have more than theirs

It was seen with three panes and a stack, on a screen that a fold cuts into unequal parts, when one
pane crosses the fold and its neighbor may not.

```stet
screen = Screen { width: 800, height: 1280, hinges: [Hinge.horizontal(300)] }
app = App {
  list: Needs { min_width: 280, min_height: 400, preferred_height: 400 },
  detail: Needs { min_width: 360, min_height: 280, preferred_height: 700, may_straddle: true },
  supporting: Needs { min_width: 600, min_height: 160, preferred_height: 500, when_crowded: :stack },
  gap: 24,
}
history = [Visit { pane: :list }, Visit { pane: :detail }, Visit { pane: :supporting }]
```

- **The right answer** gives every pane at least its preferred height. NOTES.md says that panes that
  share a region "grow toward their preferred sizes together", and only then share the rest. There's
  room: with the divider anywhere from 700 to 756, all three have theirs, and no more is blank.
- **`arrange` puts the divider at 885.** The list is 348x585 at (0, 300), and the detail pane is
  428x885 at (372, 0), so each is 185 over. The supporting pane is 800x371 at (0, 909), 129 short.
- If the supporting pane has no preferred height, it should take all the rest, which is 556. It gets
  256, and the other two are each 300 over.

Widths go wrong too. Take 1600x800 with a vertical fold at 300, a gap of 24 and the same history. The
list needs 600x100 and prefers a width of 600. The detail pane needs 480x160, prefers a width of 900,
may straddle and stacks. The supporting pane needs 400x600, and prefers a width of 600. The widths
are 765, 1065 and 511, though with the divider at 976 they'd be 676, 976 and 600.

### For the owner to decide

README.md or NOTES.md gives each of these, so none is counted as a bug. Each was tried. The first
three use the app of the ticket's cases, on 1280x800 unless another size is given.

1. **Going back brings a closed pane back, and adds steps.** The visits are list, detail (7), list,
   detail (8). With nothing closed, back takes two presses. With the list closed it takes three: the
   list appears, disappears and appears again, and the second press shows the same message. The
   ticket says that a closed pane is put away. This is the open question in NOTES.md.
2. **Closing the pane that the user is in does nothing.** That's the usual state of a supporting
   pane that was just opened. If the app adds a visit to the detail pane, as README.md advises, the
   next press of back only brings back the pane that was dismissed.
3. **Touching one divider can lose the other's size, even on the other axis.** On 800x700 with three
   visits and a `supporting_height` of 900, dragging the list's divider to where it already is
   replaces the 900 with 396. The ticket on dividers asked for this.
4. **A page can stay blank.** With pages of 352 and 400, a detail pane that needs 380 takes the
   second, and a supporting pane that needs 280 is hidden. On six panels of 400, a list that needs
   280 beside a straddling detail pane that needs 360 and prefers 400 leaves the first blank.
5. **A sheet can hide nearly all of a companion.** On 400x800, one that's 799 high leaves 1 unit of
   a detail pane that needs 300.
6. **Flexible panes can be very unequal.** With a fold at 800 of 1000, three get 800, 100 and 100.

### What else was tried

- Both of the README's programs and the demo. A caller that passes `arrange` as a function builds
  both before and after `closed` was added. One that saves its sizes, marks and history as JSON gets
  them back, and proves under `must only panic explicitly`.
- 750,000 random apps on screens of real sizes, with up to five hinges, in a caller that isn't
  committed. One batch checked the panes' order, the stacks, and the dividers in both directions
  with sizes remembered. Two checked the shares. The bug didn't show in the 400,000 whose hinges
  divide the screen about evenly.
- The project's models, on about five times as many worlds, with other seeds and larger screens. Two
  worlds failed the check in tests/choice.tests that a hinge is passed up only for a better layout.
  In both, the model's better layout ignores the rule for sharing, so the test asks too much.
- A million visits take about 1 s, and 200,000 hinges about 3 s, for all four calls and the input.
