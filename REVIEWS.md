# Reviews

## 2027-01-09, at 7822d47

One bug was found, and it's minor: some panes get the wrong share of the room. No rule that must
always hold was seen to break.

### Bug: a pane is left below its preferred size while its neighbors have more than theirs

It was seen with three panes and a stack, on a screen that a fold cuts into unequal parts, when one
pane crosses the fold and its neighbor may not.

```stet
screen = Screen { width: 800, height: 1280, hinges: [Hinge.horizontal(300)] }
app = App {
  list: Needs { min_width: 280, min_height: 400, preferred_height: 400 },
  detail: Needs { min_width: 360, min_height: 280, preferred_height: 700, may_straddle: true },
  supporting: Needs { min_width: 600, min_height: 160, preferred_height: 500, when_crowded: :stack },
  gap: 24,
}
history = [Visit { pane: :list }, Visit { pane: :detail }, Visit { pane: :supporting }]
```

- **The right answer** gives every pane at least its preferred height. NOTES.md says that panes that
  share a region "grow toward their preferred sizes together", and only then share the rest. There's
  room: with the divider anywhere from 700 to 756, all three have theirs, and no more is blank.
- **`arrange` puts the divider at 885.** The list is 348x585 at (0, 300), and the detail pane is
  428x885 at (372, 0), so each is 185 over. The supporting pane is 800x371 at (0, 909), 129 short.
- If the supporting pane has no preferred height, it should take all the rest, which is 556. It gets
  256, and the other two are each 300 over.

Widths go wrong too. Take 1600x800 with a vertical fold at 300, a gap of 24 and the same history. The
list needs 600x100 and prefers a width of 600. The detail pane needs 480x160, prefers a width of 900,
may straddle and stacks. The supporting pane needs 400x600, and prefers a width of 600. The widths
are 765, 1065 and 511, though with the divider at 976 they'd be 676, 976 and 600.

### For the owner to decide

README.md or NOTES.md gives each of these, so none is counted as a bug. Each was tried. The first
three use the app of the ticket's cases, on 1280x800 unless another size is given.

1. **Going back brings a closed pane back, and adds steps.** The visits are list, detail (7), list,
   detail (8). With nothing closed, back takes two presses. With the list closed it takes three: the
   list appears, disappears and appears again, and the second press shows the same message. The
   ticket says that a closed pane is put away. This is the open question in NOTES.md.
2. **Closing the pane that the user is in does nothing.** That's the usual state of a supporting
   pane that was just opened. If the app adds a visit to the detail pane, as README.md advises, the
   next press of back only brings back the pane that was dismissed.
3. **Touching one divider can lose the other's size, even on the other axis.** On 800x700 with three
   visits and a `supporting_height` of 900, dragging the list's divider to where it already is
   replaces the 900 with 396. The ticket on dividers asked for this.
4. **A page can stay blank.** With pages of 352 and 400, a detail pane that needs 380 takes the
   second, and a supporting pane that needs 280 is hidden. On six panels of 400, a list that needs
   280 beside a straddling detail pane that needs 360 and prefers 400 leaves the first blank.
5. **A sheet can hide nearly all of a companion.** On 400x800, one that's 799 high leaves 1 unit of
   a detail pane that needs 300.
6. **Flexible panes can be very unequal.** With a fold at 800 of 1000, three get 800, 100 and 100.

### What else was tried

- Both of the README's programs and the demo. A caller that passes `arrange` as a function builds
  both before and after `closed` was added. One that saves its sizes, marks and history as JSON gets
  them back, and proves under `must only panic explicitly`.
- 750,000 random apps on screens of real sizes, with up to five hinges, in a caller that isn't
  committed. One batch checked the panes' order, the stacks, and the dividers in both directions
  with sizes remembered. Two checked the shares. The bug didn't show in the 400,000 whose hinges
  divide the screen about evenly.
- The project's models, on about five times as many worlds, with other seeds and larger screens. Two
  worlds failed the check in tests/choice.tests that a hinge is passed up only for a better layout.
  In both, the model's better layout ignores the rule for sharing, so the test asks too much.
- A million visits take about 1 s, and 200,000 hinges about 3 s, for all four calls and the input.
