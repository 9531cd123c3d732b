// Panes have their minimum sizes, and keep clear of the hinges and of each other.
import panes { Orientation }
import ./support/fit_model { current_member }
import ./support/geometry { Area, Range, area_of, has_room, is_at_hinge, is_hidden, room, whole }
import ./support/worlds { World, layout_of, needs_of, sized_worlds }

test "every pane has its minimum in visible units, and keeps off the hinges that it forbids" {
  for world in sized_worlds() {
    current = current_member(world)
    for (pane, placement) in layout_of(world).shown() {
      needs = if pane == current.pane { current.needs } else { needs_of(world, pane) }

      area = area_of(placement.rect)
      expect has_room(world.screen, area, needs)
      for axis in Orientation.all {
        Range { start, end } = area.range(axis)
        bounds = whole(world.screen).range(axis)
        expect bounds.start <= start and end <= bounds.end
        expect not is_hidden(world.screen, axis, start)
          and not is_hidden(world.screen, axis, end - 1)
        expect needs.may_straddle
          or room(world.screen, axis, area.range(axis), false) == end - start
      }
    }
  }
}

test "tiled panes have a hinge or the gap between them" {
  for world in sized_worlds() {
    tiled =
      layout_of(world).shown().map(((_, placement)) => placement).filter(p => p.mode != :sheet)
    for i, a in tiled {
      for b in tiled[..i] {
        expect are_parted(world, area_of(a.rect), area_of(b.rect))
          or are_parted(world, area_of(b.rect), area_of(a.rect))
      }
    }
  }
}

fn are_parted(world: World, first: Area, second: Area) -> Bool {
  for axis in Orientation.all {
    start = first.range(axis).end
    end = second.range(axis).start
    if end - start >= world.app.gap { return true }
    for at in start..=end {
      if is_at_hinge(world.screen, axis, at) { return true }
    }
  }

  false
}
