# panes

This package lays out an app that has a list, a detail pane and a supporting pane, on phones,
tablets and screens that fold. It chooses which of those panes to show and where, and keeps them off
any hinge that they mustn't cross. It also says where their dividers can be dragged, and what going
back would visibly change.

It draws nothing and keeps no state. You describe the screen, what each pane needs and the order in
which panes were visited, and you get rectangles. Call it again whenever any of that changes.

## Laying out panes

Add the package to a Stet program with `stet add PATH/TO/THIS/FOLDER ui/panes`. This program lays
out two panes on a device that opens like a book. Save it as main.stet, and run it with
`stet run main.stet`.

```stet
import ui/panes { App, Hinge, Needs, Screen, Visit }

fn main() {
  app = App {
    list: Needs { min_width: 280, min_height: 200 },
    detail: Needs { min_width: 360, min_height: 280 },
  }

  book = Screen { width: 840, height: 700, hinges: [Hinge.vertical(400, 40)] }
  history = [Visit { pane: :list }, Visit { pane: :detail, item: "message 7" }]
  for (pane, placement) in panes.arrange(book, app, history).shown() {
    Console.print("{pane.name}: {placement.rect}")
  }
}
```

```
list: 400x700 at (0, 0)
detail: 400x700 at (440, 0)
```

**Give every pane a minimum height, as well as a minimum width.** Without one, any sliver will do.
On a 700x840 laptop that's folded in the middle, a keyboard that's 400 high leaves a strip of 20
below the fold, and the detail pane would be put there. With the heights above, it goes beside the
list.

To see more devices, run `stet run demo/main.stet` in this folder. It draws an app on a phone, a
tablet, a book and a laptop, and then drags a divider.

## Dragging a divider

Two panes with no hinge between them have a divider. When the user drags it, `drag` returns the
`Sizes` to remember. Keep those, and pass them to every later call.

```stet
import ui/panes { App, Needs, Screen, Sizes, Visit }

fn main() {
  app = App {
    list: Needs { min_width: 280, min_height: 200, preferred_width: 320 },
    detail: Needs { min_width: 360, min_height: 280 },
    gap: 24,
  }

  tablet = Screen { width: 1280, height: 800 }
  history = [Visit { pane: :list }, Visit { pane: :detail, item: "message 7" }]

  var sizes = Sizes {}
  if panes.dividers(tablet, app, history, sizes).first() is some(divider) {
    Console.print("divider: {divider.rect}, from {divider.lowest} to {divider.highest}")
    sizes = panes.drag(tablet, app, history, sizes, divider.pane, 500)
  }

  for (pane, placement) in panes.arrange(tablet, app, history, sizes).shown() {
    Console.print("{pane.name}: {placement.rect}")
  }
}
```

```
divider: 24x800 at (320, 0), from 280 to 896
list: 500x800 at (0, 0)
detail: 756x800 at (524, 0)
```

## Going back

`preview_back` finds the latest point in the history at which the screen would look different. To go
back, cut the history to the size that it gives. Here both panes are showing, so the last visit
changed nothing, and going back skips it.

```stet
import ui/panes { App, Needs, Screen, Visit }

fn main() {
  app = App {
    list: Needs { min_width: 280, min_height: 200 },
    detail: Needs { min_width: 360, min_height: 280 },
  }

  tablet = Screen { width: 1280, height: 800 }
  var history: List<Visit> = [
    Visit { pane: :list },
    Visit { pane: :detail, item: "message 7" },
    Visit { pane: :list },
  ]

  if panes.preview_back(tablet, app, history) is some(back) {
    for change in back.changes { Console.print("back: {change}") }
    history.truncate(back.history_size)
  }

  Console.print("visits left: {history.size}")
}
```

```
back: detail shows another item
visits left: 1
```

## Closing a pane

To close the list, the supporting pane or both, mark them in a `Closed`, and pass that last to each
call. To open one again, clear its mark. Leave the app and the sizes as they are, and the history
too, unless the user is in the pane that they close.

```stet
import ui/panes { App, Closed, Needs, Screen, Sizes, Visit }

fn main() {
  app = App {
    list: Needs { min_width: 280, min_height: 200 },
    detail: Needs { min_width: 360, min_height: 280 },
    gap: 24,
  }

  tablet = Screen { width: 1280, height: 800 }
  history = [Visit { pane: :list }, Visit { pane: :detail, item: "message 7" }]
  sizes = Sizes { list_width: 500 }

  var closed = Closed { list: true }
  for (pane, placement) in panes.arrange(tablet, app, history, sizes, closed).shown() {
    Console.print("closed, {pane.name}: {placement.rect}")
  }

  closed.list = false
  for (pane, placement) in panes.arrange(tablet, app, history, sizes, closed).shown() {
    Console.print("open, {pane.name}: {placement.rect}")
  }
}
```

```
closed, detail: 1280x800 at (0, 0)
open, list: 500x800 at (0, 0)
open, detail: 756x800 at (524, 0)
```

A closed pane is put away, so it has no divider, and the others are laid out as if the app didn't
have it. When it's opened again, it has the item of its latest visit and its remembered sizes.

**The current pane is always shown, even if it's closed.** So if the user closes the pane that
they're in, also drop its visits from the end of the history, and those of any other closed pane
that this uncovers. If no visit would be left, put one to the detail pane in their place, since a
call fails on an empty history. Don't just add a visit to another pane, or the next press of back
will bring the dismissed one back.

```stet
import ui/panes { App, Closed, Needs, Screen, Visit }

fn leave_closed_panes(edit history: List<Visit>, closed: Closed) {
  while history.last() is some(visit)
      and ((visit.pane == :list and closed.list)
        or (visit.pane == :supporting and closed.supporting)) {
    _ = history.pop()
  }

  if history.is_empty() { history.push(Visit { pane: :detail }) }
}

fn main() {
  side = Needs { min_width: 280, min_height: 200, preferred_width: 320 }
  detail = Needs { min_width: 360, min_height: 280 }
  app = App { list: side, detail, supporting: side, gap: 24 }
  tablet = Screen { width: 1280, height: 800 }
  var history: List<Visit> = [
    Visit { pane: :list },
    Visit { pane: :detail, item: "message 7" },
    Visit { pane: :detail, item: "message 8" },
    Visit { pane: :supporting, item: "message 8" },
  ]

  closed = Closed { supporting: true }
  leave_closed_panes(edit history, closed)
  for (pane, placement) in panes.arrange(tablet, app, history, closed: closed).shown() {
    Console.print("{pane.name}: {placement.rect}")
  }

  if panes.preview_back(tablet, app, history, closed: closed) is some(back) {
    for change in back.changes { Console.print("back: {change}") }
  }
}
```

```
list: 320x800 at (0, 0)
detail: 936x800 at (344, 0)
back: detail shows another item
```

The dropped visits are forgotten. So to open that pane with the same item, or at all if it waits for
a visit, add a visit to it as you clear its mark. Its earlier visits stay in the history, and going
back to one shows the pane until the user leaves it, and keeps its mark.

## Calls

| Call | What it returns |
|-|-|
| `arrange(screen, app, history, sizes, closed)` | A `Layout`. Its `get(pane)` is a `Placement`, or none if the pane is offscreen, and `shown()` lists the panes in the order to draw them. A placement has a `rect`, an `item` and a `mode`, which is `:tiled`, `:stacked` or `:sheet`. |
| `preview_back(screen, app, history, sizes, closed)` | A `Back`, with the `history_size` to keep, the `layout` there and the `changes`. It's none if every earlier step looks the same, so that back should leave these panes altogether. |
| `dividers(screen, app, history, sizes, closed)` | That layout's `Divider`s, the list's first. Each has its `pane`, an `orientation`, the `rect` of its gap, a `position()`, and the `lowest` and `highest` positions that it can be dragged to. |
| `drag(screen, app, history, sizes, pane, position, closed)` | The `Sizes` that put the pane's divider at that position, or at the nearer end of its range. The position may be any `Int`. If that divider isn't listed, the sizes are unchanged. |
| `changes_between(from, to)` | What changes between two layouts, as when a device unfolds. A pane `:appears`, `:disappears`, `:moves`, `:changes_item`, `:floats` or `:docks`. |
| `screen.regions()` | The rectangles that the hinges and insets leave. |

The first four fail with the first of these that applies: `:empty_history`, `:no_such_pane(pane)` or
`:no_usable_region`. A minimized window can cause the last, so catch that one. The first three calls
let you leave out `sizes`, if nothing is remembered, and all four let you leave out `closed`. To
pass only that, write `closed: closed`.

## What you describe

Lengths are whole numbers below 2^31, in any one unit, measured from the screen's top left corner.

- **`Screen`** has a `width` and a `height`, and may have `hinges`, `insets` and a `direction`.
  `Hinge.vertical(left, width)` and `Hinge.horizontal(top, height)` run from edge to edge. Leave out
  the thickness for a fold, which hides nothing. `direction: :right_to_left` mirrors the panes.
- **`App`** has the `Needs` of its `detail` pane, and of its `list` and `supporting` panes if it has
  them. Its `gap` is the room between two panes in one region.
- **The history** is a list of `Visit`s, oldest first, and ends with the current pane. A visit's
  `item` names what the pane shows, such as a message's id. Give one whenever the content differs,
  or going back will take two visits for the same.
- **`Sizes`** has a `list_width`, a `list_height`, a `supporting_width` and a `supporting_height`,
  each none until it's remembered. Read and set them to save them between runs, and set one to none
  to forget it.
- **`Closed`** has a `list` and a `supporting` mark, each false until you set it. Read and set them
  to save them between runs. A mark on a pane that the app lacks changes nothing.

| In `Needs` | Default | Meaning |
|-|-|-|
| `min_width`, `min_height` | 0 | Below this, the pane is only shown while it's current. |
| `preferred_width`, `preferred_height` | none | What it grows to when it shares a region, or is a sheet. With none, it takes what's left. |
| `may_straddle` | false | Whether it may lie across a hinge or a fold. |
| `when_crowded` | `:hide` | With no room beside the others, it can `:hide`, `:stack` with the detail pane, or `:float` as a sheet while it's current. |
| `waits_for_visit` | false | Whether it stays offscreen until it's visited, even if there's room. |

## How it chooses

1. The current pane is always shown. If no place meets its minimum, it gets the most there is. Any
   other pane that's closed is put away, and has no part in the steps below.
2. If all the panes fit, all are shown. Otherwise they're offered room in turn, most recently
   visited first, and those that float last. A current pane that floats and gets no room is a sheet.
3. Panes keep the order list, detail, supporting. They sit side by side or across a hinge from each
   other, and stack only if nothing else fits. They meet at a hinge where they can, unless
   that makes for a worse layout or leaves a pane out.
4. Of the arrangements that fit, the best has the fewest stacks, then the least blank space, then
   the fewest straddling panes. Among equals, **the one with the most pairs of panes side by side
   wins, and then the one with the list beside the detail pane.** So with no hinge, a stack has the
   list beside it if that fits, whatever sizes the panes prefer.
5. Last, each divider moves as near as it can to its pane's remembered size.

An arrangement is which panes show, in which modes, and which is beside or above which, leaving
aside what a sheet covers. As a window that no hinge crosses gets wider, or taller, the panes never
return to an arrangement that they've left. Where a hinge crosses the window, one may still come
back, since blank space and straddling depend on the window's size.

NOTES.md has the finer rules. A layout takes about 6 µs on a screen with one hinge. Listing the
dividers or dragging one takes one layout, and going back takes one for each step that it looks at.

## What's proved

The compiler proves the following for every screen, app, history, remembered sizes and closed panes.

- The current pane is shown. It's the only pane that can be a sheet, and no two panes overlap unless
  one is a sheet.
- `shown()` lists each pane that's on the screen once, with a sheet last. Drawing in that order puts
  nothing over the current pane.
- The current pane gets its minimum width and height, even as a sheet. If no place that it may have
  is wide or tall enough, it gets as much as the best one would give.
- No other pane is shown smaller than its minimum, though a sheet may cover all but a sliver of it.
- What a hinge hides doesn't count toward any pane's minimum.
- Every pane that's shown is inside the insets, isn't empty, and has corners that no hinge hides. It
  has the item of its latest visit.
- A pane that forbids it never lies across or under a hinge or a fold.
- Going back lands on the latest step that looks different, and is none only if there's no such
  step. Its layout is the one that `arrange` gives there, and its changes are just those that
  happen. The user can see the difference: it's never all under a sheet or a hinge.
- A dragged divider lands where it was put, or at the nearer end of the range that was listed. The
  same dividers are listed afterward, and the other one keeps its position. No pane appears,
  disappears or changes its mode.
- With no size remembered, no drag brings a pane nearer to a preferred size that it's short of,
  unless another pane ends up short, or shorter, of its own. What a hinge hides doesn't count.
- Dragging a divider that isn't listed leaves the sizes as they were.
- A listed divider is as thick as the gap, is inside its range, and is in line with its own pane's
  edge. No pane has two, and the list's comes first.
- A closed pane that isn't current is put away: it isn't shown, it has no divider, and no drag
  changes its remembered sizes.
- The other panes are laid out just as if the app lacked those that are put away, and had never
  visited them.
- `regions()` lists the largest rectangles inside the insets that no hinge hides or cuts. It leaves
  none out, and goes row by row from the top left.
- A call fails only if the history is empty or visits a pane that the app lacks, or if no point of
  the screen is usable.
- No call panics or runs forever.

The proofs stop at these limits:

- A drag is proved to land only while the screen, the app, the history and the closed panes stay the
  same.
- They don't cover running out of memory, or how long a call takes.
- A length that's out of range, or a `Rect` that's inside out, is checked where your code makes it,
  and panics there. Convert a number from outside with `Length.of`, which returns none.
- Some checks are still in the built code, though they're proved never to fail. A caller's own
  `must not panic` doesn't take that proof into account, so use `must only panic explicitly`.

## What's only tested

None of the following is proved. It's tested on thousands of small screens, mostly against slow
models that try every cut.

- Panes other than the current one are shown. One is hidden, stacked or floated only when the rules
  above leave it no better place, and `when_crowded` and `waits_for_visit` are obeyed.
- Panes keep their order and their gap, and right to left is an exact mirror image.
- The layout is the best by the order above and in NOTES.md, and each pane takes the right region.
- No arrangement comes back as a window without a hinge gets wider or taller.
- Nothing moves when the user steps to a pane that's already showing, unless the pane that they
  leave was a sheet, closed or below its minimum.
- Panes in a row or a stack fill their region, and share it by their preferred sizes.
- Within one arrangement, a preferred size that does its pane no good takes no room from the others.
- Where every pane along a divider follows it, a side whose panes all have preferred sizes leaves
  the rest to a pane across it that has none.
- A sheet is in the right place.
- A `:stacked` pane is one that may stack, and is right above or below another in its region. The
  detail pane is in the column of every stack.
- A divider is listed just where panes face each other in a region, with the right pane and length,
  and as wide a range as it could have. None is listed while a sheet shows.
- A drag moves just the panes that have an edge on the divider, and remembers the sizes that
  NOTES.md says.
- A remembered size applies at other times too, as when the device turns or you set it yourself. It
  moves its divider as near as that can go, with the supporting pane giving way first. It changes
  nothing else, except which panes a sheet covers completely.
- With panes put away, the dividers and the drags are those of an app without them.

Only examples test these:

- A pane that's opened again is shown, and has its remembered size.
- A call that fails gives the right reason.
- A stack that's beside another pane has the right width, and a row that's stacked with a third pane
  has the right height.
- A tie between two equally good layouts always goes the same way.
- Of more than three hinges on one axis, the right one is chosen.

## Working on the package

Run `stet prove --thorough` to check the proofs, and `stet test --thorough --scripts` to run the
tests and the programs on this page. core/README.md is a map of the code, and core/rules.stet
defines the terms that the claims use.
