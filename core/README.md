# A map of core/

panes.stet has the calls, and this folder does their work. A call goes through it in this order.

| File | What it does |
|-|-|
| history.stet, closed.stet | Find the latest visit to each pane, and leave out the panes that are put away. |
| grid.stet, track.stet | Turn the screen into a `Grid`, which always reads from left to right. Each axis is a `Track`, made of the *pieces* that its hinges leave. |
| choose.stet | Offers room to each pane, as a `Guest`, and returns the `Choice` that every call starts from. |
| fit.stet | Finds the best layout for some guests, if they fit at all. |
| shape.stet | Lists the ways to put them beside and above each other. |
| cut.stet | Finds where the two sides of a split can meet: at a hinge, or at the gap. |
| gap.stet | Says where that gap goes, step by step. |
| sheet.stet | Places a current pane that got no room, and floats. |
| divider.stet, resizer.stet | Find the dividers of the layout that was chosen, and move them for remembered sizes and drags. |
| change.stet | Compares two layouts, as for going back. |

The caller's other types are in app.stet, screen.stet, sizes.stet, layout.stet and geometry.stet.
rules.stet has the terms of the claims, and snug.stet and the `_proofs` files have only proofs.

## Words that are alike

| Word | What it is |
|-|-|
| `Split` | Two sides of a `Shape`, along one axis. It says which panes are on each, and has no sizes. |
| `Cut` | The place where a split's two sides meet, which is a hinge or the gap. |
| `GridDivider` | A gap that panes face each other across, once the layout is chosen. It knows which panes follow it, and how far. A hinge has none. |
| `Divider` | A `GridDivider` as the caller sees it: on the screen, with the remembered sizes applied. |
| `Layout` | Each pane's place. It's in the grid's coordinates until `Choice.layout` returns it. |
| `Fit` | A layout for some of the panes that's still being tried, with its `Cost`. |
| `Resizer` | The layout that was chosen, with its `GridDivider`s. |
