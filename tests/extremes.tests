// Runs the package on the largest and oddest inputs.
import panes {
  App, Closed, Hinge, Insets, Length, Needs, Pane, Screen, Sizes, Visit, arrange, dividers, drag,
  preview_back,
}
import ./support/helpers { has_sheet, one_visit, panes_in, widths }
import ./support/worlds { enlarged, world_of }

test "any screen, app and history gets an answer or a reason" (
  screen: Screen,
  app: App,
  history: List<Visit>,
  sizes: Sizes,
  pane: Pane,
  position: Int,
  closed: Closed,
) {
  _ = arrange(screen, app, history, sizes, closed) catch _ { return }
  _ = preview_back(screen, app, history, sizes, closed)
  dragged = drag(screen, app, history, sizes, pane, position, closed)
  _ = dividers(screen, app, history, dragged, closed)
}

test "the largest screen shows the current pane, whatever the needs" (
  list: Needs,
  detail: Needs,
  supporting: Needs,
  gap: Length,
  hinges: List<Hinge>,
  pane: Pane,
) {
  screen = Screen { width: 0x7fff_ffff, height: 0x7fff_ffff, hinges }
  layout = arrange(screen, App { list, detail, supporting, gap }, [
    Visit { pane },
  ]) catch :no_usable_region {
    expect screen.regions().is_empty()
    return
  }

  expect layout.get(pane) is not none
}

// This takes a small world's widest screen almost to the largest Length.
const scale = 0x7fff_ffff / 16

test "the same panes fit when every length is huge" {
  for seed in 0..1000 {
    world = world_of(seed)
    small = Screen { ..world.screen, insets: Insets {} }
    if small.regions().is_empty() { continue }

    huge = enlarged(world, scale)

    // Rounding decides whether a sheet quite covers a pane, so only its floating is compared.
    expected = arrange(small, world.app, world.history)
    found = arrange(huge.screen, huge.app, world.history)
    expect has_sheet(found) == has_sheet(expected)
    expect has_sheet(expected) or panes_in(found) == panes_in(expected)
  }
}

test "a divider can be dragged across the largest screen" {
  longest = 0x7fff_ffff
  screen = Screen { width: longest, height: longest }
  app = App { list: Needs {}, detail: Needs {} }
  history = [Visit { pane: :list }]
  expect drag(screen, app, history, Sizes {}, :list, Int.min_value()).list_width == 1
  expect drag(screen, app, history, Sizes {}, :list, Int.max_value()).list_width == longest - 1
  mirrored = Screen { ..screen, direction: :right_to_left }
  expect drag(mirrored, app, history, Sizes {}, :list, Int.min_value()).list_width == longest - 1
}

test "a screen may have thousands of hinges" {
  hinges = List.filled_by(5000, at => Hinge.vertical(at * 7919 % 5000 * 10, 1))
  wide = Needs { min_width: 14_000, may_straddle: true }
  app = App { list: wide, detail: wide, supporting: Needs { min_width: 9 } }
  layout = arrange(Screen { width: 50_000, height: 9, hinges }, app, [Visit { pane: :list }])
  expect layout.shown().size == 3
}

test "the largest lengths don't overflow" {
  most = 0x7fff_ffff
  greedy = Needs { preferred_width: most, preferred_height: most }
  screen = Screen { width: most, height: most, hinges: [Hinge.horizontal(most, most)] }
  expect widths(screen, App { list: greedy, detail: greedy, supporting: greedy }, one_visit).sum()
    == most
}
