// Compares the package with a slow model, which tries every cut of a small screen, unit by unit.
// It calls none of the package's own geometry.
import panes {
  Hinge, Insets, Layout, Mode, Orientation, Rect, Screen, Visit, arrange, preview_back,
}
import ./support/fit_model {
  all_fit, current_member, expect_only_covered_are_dropped, expected_members, without_sheet,
}
import ./support/geometry {
  Area, Range, area_of, has_room, is_at_hinge, is_hidden, is_usable, points, room, whole,
}
import ./support/helpers { panes_in }
import ./support/worlds {
  World, closed_worlds, layout_of, needs_of, sized_worlds, usable_worlds, world_count, world_of,
}

test "a call fails only on a screen with no visible point" {
  for seed in 0..world_count {
    world = world_of(seed)
    if is_usable(world.screen) {
      _ = layout_of(world)
    } else {
      expect layout_of(world) fails :no_usable_region
    }
  }
}

test "a pane is hidden, stacked or floated only when no cuts could avoid it" {
  var modes = Map<(Int, Mode), Int>()
  for world in usable_worlds() {
    layout = layout_of(world)
    (members, floats) = expected_members(world)
    current = current_member(world).pane
    expect (layout.get(current)?.mode == :sheet) == floats

    // What's behind a sheet is laid out as if the sheet's pane weren't there.
    behind = if floats { without_sheet(world, members) } else { layout }
    expect panes_in(behind) == members.map(m => m.pane).sorted_by(p => Int(p))
    is_stacked = behind.shown().any(((_, placement)) => placement.mode == :stacked)
    expect is_stacked == not all_fit(world, members, may_stack: false)
    if floats { expect_only_covered_are_dropped(behind, layout, current) }
    for (_, placement) in layout.shown() { modes.increment((layout.shown().size, placement.mode)) }
  }

  // The worlds reach every mode, with two panes and with three.
  expect modes.size == 8 and modes.all((_, count) => count >= 10)
}

test "every pane has its minimum in visible units, and keeps off the hinges that it forbids" {
  for world in sized_worlds() {
    current = current_member(world)
    for (pane, placement) in layout_of(world).shown() {
      needs = if pane == current.pane { current.needs } else { needs_of(world, pane) }

      area = area_of(placement.rect)
      expect has_room(world.screen, area, needs)
      for axis in Orientation.all {
        Range { start, end } = area.range(axis)
        bounds = whole(world.screen).range(axis)
        expect bounds.start <= start and end <= bounds.end
        expect not is_hidden(world.screen, axis, start)
          and not is_hidden(world.screen, axis, end - 1)
        expect needs.may_straddle
          or room(world.screen, axis, area.range(axis), false) == end - start
      }
    }
  }
}

test "tiled panes have a hinge or the gap between them" {
  for world in sized_worlds() {
    tiled =
      layout_of(world).shown().map(((_, placement)) => placement).filter(p => p.mode != :sheet)
    for i, a in tiled {
      for b in tiled[..i] {
        expect are_parted(world, area_of(a.rect), area_of(b.rect))
          or are_parted(world, area_of(b.rect), area_of(a.rect))
      }
    }
  }
}

fn are_parted(world: World, first: Area, second: Area) -> Bool {
  for axis in Orientation.all {
    start = first.range(axis).end
    end = second.range(axis).start
    if end - start >= world.app.gap { return true }
    for at in start..=end {
      if is_at_hinge(world.screen, axis, at) { return true }
    }
  }

  false
}

// What's on top at each point: the pane, its item and whether it's a sheet. It leaves out the
// pane's rectangle, which could change under a sheet without being seen.
fn picture(layout: Layout) -> Map<(Int, Int), Text> {
  var painted = Map<(Int, Int), Text>()
  for (pane, placement) in layout.shown() {
    look = "{pane.name} {placement.item} {placement.mode == :sheet}"
    for point in points(placement.rect) { painted[point] = look }
  }

  painted
}

test "going back stops at the latest step that paints another picture" {
  set_time_limit(120s)
  for world in sized_worlds() + closed_worlds() {
    layouts = List
      .filled_by(world.history.size, at => at + 1)
      .map(
        size => arrange(world.screen, world.app, world.history[..size], world.sizes, world.closed)
      )
    now = picture(layout_of(world))
    at = layouts.find_last_where(layout => picture(layout) != now)
    back = preview_back(world.screen, world.app, world.history, world.sizes, world.closed)
    expect back?.history_size == at.map(index => index + 1)
    if at is some(index) { expect back?.layout == layouts[index] }
  }
}

test "turning the screen around and reading it the other way mirrors the layout" {
  for world in sized_worlds() {
    screen = world.screen
    turned = Screen {
      ..screen,
      hinges: screen.hinges.map(hinge => if hinge.orientation == :horizontal {
        hinge
      } else {
        Hinge { ..hinge, start: screen.width - hinge.start - hinge.thickness }
      }),
      insets: Insets { ..screen.insets, left: screen.insets.right, right: screen.insets.left },
      direction: if screen.direction == :left_to_right { :right_to_left } else { :left_to_right },
    }

    expect layout_of(World { ..world, screen: turned }).shown().map(((_, p)) => p.rect)
      == layout_of(world).shown().map(((_, p)) => {
        Rect { ..p.rect, left: screen.width - p.rect.right, right: screen.width - p.rect.left }
      })
  }
}

test "nothing moves when the user steps to a pane that's showing" {
  for world in sized_worlds() {
    layout = layout_of(world)
    current = current_member(world)

    // A sheet, or a pane that's below its minimum, only stays while it's current.
    if layout.get(current.pane)?.mode == :sheet or world.app.needs(current.pane) != current.needs {
      continue
    }

    for (pane, placement) in layout.shown() {
      history = world.history + [Visit { pane, item: placement.item }]
      expect layout_of(World { ..world, history }) == layout
    }
  }
}
