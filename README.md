# panes

Chooses which of an app's list, detail and supporting panes to show, and where, on a screen that
hinges or folds may divide. You describe the screen, what each pane needs and the order in which
panes were visited. You get rectangles, and what going back would visibly change. It draws nothing
and keeps no state, so call it again whenever the screen or the history changes.

Add it to a Stet program with `stet add PATH/TO/THIS/FOLDER ui/panes`, and then:

```stet
import ui/panes { App, Hinge, Needs, Screen, Visit }

fn main() {
  app = App {
    list: Needs { min_width: 280, preferred_width: 320 },
    detail: Needs { min_width: 360 },
    supporting: Needs { min_width: 280, when_crowded: :float, waits_for_visit: true },
    gap: 24,
  }

  book = Screen { width: 840, height: 700, hinges: [Hinge.vertical(400, 40)] }
  var history: List<Visit> = [
    Visit { pane: :list },
    Visit { pane: :detail, item: "message 7" },
    Visit { pane: :list },
  ]

  for (pane, placement) in panes.arrange(book, app, history).shown() {
    Console.print("{pane.name}: {placement.rect}")
  }

  // The last visit changed nothing on this screen, so going back skips it.
  if panes.preview_back(book, app, history) is some(back) {
    for change in back.changes { Console.print("back: {change}") }
    history.truncate(back.history_size)
  }

  Console.print("visits left: {history.size}")
}
```

```
list: 400x700 at (0, 0)
detail: 400x700 at (440, 0)
back: detail shows another item
visits left: 1
```

demo/main.stet draws an app on a phone, a tablet, a book and a laptop. To build it, run
`stet build demo/main.stet -o tmp/demo`, and then run `tmp/demo`.

## Calls

| Call | What it returns |
|-|-|
| `arrange(screen, app, history)` | A `Layout`. Its `get(pane)` is a `Placement`, or none if the pane is offscreen, and `shown()` lists the panes in the order to draw them. A placement has a `rect`, an `item` and a `mode`, which is `:tiled`, `:stacked` or `:sheet`. |
| `preview_back(screen, app, history)` | A `Back`, with the `history_size` to keep, the `layout` there and the `changes`. It's none if every earlier step looks the same, so that back should leave these panes altogether. |
| `changes_between(from, to)` | What changes between two layouts, as when a device unfolds. A pane `:appears`, `:disappears`, `:moves`, `:changes_item`, `:floats` or `:docks`. |
| `screen.regions()` | The rectangles that the hinges and insets leave. |

The first two fail with `:empty_history`, `:no_such_pane(pane)` or `:no_usable_region`. A minimized
window can cause the last, so catch that one.

## What you describe

Lengths are whole numbers below 2^31, in any one unit, measured from the screen's top left corner.

- **`Screen`** has a `width` and a `height`, and may have `hinges`, `insets` and a `direction`.
  `Hinge.vertical(left, width)` and `Hinge.horizontal(top, height)` run from edge to edge. Leave out
  the thickness for a fold, which hides nothing. `direction: :right_to_left` mirrors the panes.
- **`App`** has the `Needs` of its `detail` pane, and of its `list` and `supporting` panes if it has
  them. Its `gap` is the room between two panes in one region.
- **The history** is a list of `Visit`s, oldest first, and ends with the current pane. A visit's
  `item` names what the pane shows, such as a message's id. Give one whenever the content differs,
  or going back will take two visits for the same.

| In `Needs` | Default | Meaning |
|-|-|-|
| `min_width`, `min_height` | 0 | Below this, the pane is only shown while it's current. |
| `preferred_width`, `preferred_height` | none | What it grows to when it shares a region, or is a sheet. With none, it takes what's left. |
| `may_straddle` | false | Whether it may lie across a hinge or a fold. |
| `when_crowded` | `:hide` | With no room beside the others, it can `:hide`, `:stack` with the detail pane, or `:float` as a sheet while it's current. |
| `waits_for_visit` | false | Whether it stays offscreen until it's visited, even if there's room. |

## How it chooses

1. The current pane is always shown. If no place meets its minimum, it gets the most there is.
2. If all the panes fit, all are shown. Otherwise they're offered room in turn, most recently
   visited first, and those that float last. A current pane that floats and gets no room is a sheet.
3. Panes keep the order list, detail, supporting. They sit side by side or across a hinge from each
   other, and stack only if nothing else fits. They meet at a hinge where they can, unless
   that makes for a worse layout or leaves a pane out.

NOTES.md has the finer rules. A layout takes about 6 µs on a screen with one hinge, and going back
takes one layout for each step that it looks at.

## What's proved

For every screen, app and history:

- The current pane is shown, and no pane overlaps it unless it's a sheet itself. No other pane is a
  sheet, and only a sheet overlaps another pane.
- `shown()` lists each pane that's on the screen once, with a sheet last. Drawing in that order puts
  nothing over the current pane.
- The current pane gets its minimum width and height, even as a sheet. If no place that it may have
  is wide or tall enough, it gets as much as the best one would give.
- No companion is smaller than its minimum. A sheet may cover all but a sliver of one.
- What a hinge hides doesn't count toward either minimum.
- Every pane that's shown is inside the insets, isn't empty, and has corners that no hinge hides. It
  has the item of its latest visit.
- A pane that forbids it never lies across or under a hinge or a fold.
- Going back lands on the latest step that looks different, and is none only if there's no such
  step. Its layout is the one that `arrange` gives there, and its changes are just those that
  happen. Some of the difference is at a point that no sheet or hinge hides.
- `regions()` lists the largest rectangles inside the insets that no hinge hides or cuts. It leaves
  none out, and goes row by row from the top left.
- A call fails only if the history is empty or visits a pane that the app lacks, or if no point of
  the screen is usable.
- No call panics or runs forever.

The proofs stop at these limits:

- They don't say that any companion is shown, that a pane gets more than its minimum, that
  `when_crowded` and `waits_for_visit` are obeyed, or which reason a call fails with. Those are only
  tested.
- They don't cover running out of memory, or how long a call takes.
- A length that's out of range, or a `Rect` that's inside out, is checked where your code makes it,
  and panics there. Convert a number from outside with `Length.of`, which returns none.
- Some checks are still in the built code, though they're proved never to fail. A caller's own
  `must not panic` doesn't take that proof into account, so use `must only panic explicitly`.

core/rules.stet defines the terms that the claims use.

## What's only tested

On thousands of small screens, against models that try every cut:

- A pane is hidden, stacked or floated only when the rules above leave it no better place.
- The layout is the best by the order in NOTES.md, and each pane takes the right region.
- Panes in a row or a stack fill their region, and share it by their preferred sizes.
- A sheet is in the right place.
- A `:stacked` pane is one that may stack, and is right above or below another in its region. The
  detail pane is in the column of every stack.
- Panes keep their gap, and right to left is an exact mirror image.
- Nothing moves when the user steps to a pane that's already showing, unless the pane that they
  leave was a sheet or below its minimum.

Only examples test the width of a stack that's beside another pane, which of two equally good
layouts is chosen, and the choice among more than three hinges on one axis.
