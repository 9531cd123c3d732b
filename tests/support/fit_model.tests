// A slow model of which panes are shown. It tries every cut of a small screen, unit by unit.
import panes { App, Layout, Needs, Orientation, Pane, Visit, arrange }
import ./geometry { Area, Range, has_room, is_at_hinge, overlap, points, room, runs, whole }
import ./helpers { with_needs }
import ./worlds { World, needs_of }

pub data Member { pane: Pane, needs: Needs }

// Returns the part of area that a pane may use if it has to reach the column, or none if it can't.
pub fn reaching(area: Area, column: Range?, needs: Needs) -> Area? {
  range = column else return area
  if not overlap(area.x, range) { return none }
  if needs.may_straddle { return area }
  Area {
    ..area,
    x: Range { start: max(area.x.start, range.start), end: min(area.x.end, range.end) },
  }
}

// Whether a stack of these two parts has one pane that can't straddle, and two that have to reach
// it.
pub fn needs_column(before: [Member], after: [Member]) -> Bool {
  lone = if before.size == 1 { before[0] } else { after[0] }
  before.size + after.size == 3 and not lone.needs.may_straddle
}

// Whether some cuts of area give every member its minimum. They're in screen order along x.
fn fits(
  world: World,
  area: Area,
  members: [Member],
  may_stack: Bool,
  column: Range? = none,
) -> Bool {
  if members is [only] {
    return reaching(area, column, only.needs) is some(part)
      and has_room(world.screen, part, only.needs)
  }

  for split in 1..members.size {
    before = members[..split]
    after = members[split..]
    can_stack = may_stack
      and members.any(member => member.pane == :detail)
      and (all_stack(before) or all_stack(after))

    for axis in Orientation.all {
      range = area.range(axis)
      is_flipped = axis == :vertical and world.screen.direction == :right_to_left
      for at in range.start..range.end {
        at_hinge = is_at_hinge(world.screen, axis, at)
        if not (at_hinge or axis == :vertical or can_stack) { continue }
        low = area.with_range(axis, Range { ..range, end: at })
        high = area.with_range(axis, Range {
          ..range,
          start: if at_hinge { at } else { at + world.app.gap },
        })

        var columns: List<Range?> = [column]
        if axis == :horizontal and not at_hinge and needs_column(before, after) {
          columns = runs(world.screen, :vertical, area.x).map(run => some(run))
        }

        for shared in columns {
          if fits(world, if is_flipped { high } else { low }, before, may_stack, shared)
              and fits(world, if is_flipped { low } else { high }, after, may_stack, shared) {
            return true
          }
        }
      }
    }
  }

  false
}

pub fn all_stack(members: [Member]) -> Bool {
  members.all(each => each.needs.when_crowded == :stack)
}

pub fn all_fit(world: World, members: [Member], may_stack: Bool = true) -> Bool {
  fits(world, whole(world.screen), members.sorted_by(member => Int(member.pane)), may_stack)
}

// The current pane, with its minimum lowered to what the screen could give it.
pub fn current_member(world: World) -> Member {
  pane = world.history[world.history.size - 1].pane
  needs = needs_of(world, pane)
  area = whole(world.screen)
  min_width = min(needs.min_width, room(world.screen, :vertical, area.x, needs.may_straddle))
  min_height = min(needs.min_height, room(world.screen, :horizontal, area.y, needs.may_straddle))
  Member { pane, needs: Needs { ..needs, min_width, min_height } }
}

// Returns the panes that should share the screen, and whether the current one floats over them.
pub fn expected_members(world: World) -> (List<Member>, Bool) {
  current = current_member(world)
  var order = List<Pane>()
  for visit in reverse world.history { order.push_unique(visit.pane) }
  for pane in [Pane.detail, Pane.list, Pane.supporting] {
    if world.app.needs(pane) is some(needs) and not needs.waits_for_visit {
      order.push_unique(pane)
    }
  }

  others = order[1..].filter_map(pane => Member { pane, needs: try world.app.needs(pane) })
  if all_fit(world, [current] + others) { return ([current] + others, false) }

  queue = ([current] + others).filter(member => member.needs.when_crowded != :float)
    + ([current] + others).filter(member => member.needs.when_crowded == :float)

  var members = List<Member>()
  for member in queue {
    if all_fit(world, members + [member]) { members.push(member) }
  }

  (members, not members.has(current))
}

// What's behind a sheet, with no sizes remembered.
pub fn without_sheet(world: World, members: [Member]) -> Layout {
  app = with_needs(world.app, current_member(world).pane, Needs { min_width: 1000 })

  // The first member is the first that fitted, so making it current changes nothing else.
  item = world.history.last_where(visit => visit.pane == members[0].pane)?.item else ""
  arrange(
    world.screen,
    never_floating(app, members[0]),
    world.history + [Visit { pane: members[0].pane, item }],
  )
}

fn never_floating(app: App, member: Member) -> App {
  if member.needs.when_crowded != :float { return app }
  with_needs(app, member.pane, Needs { ..member.needs, when_crowded: :hide })
}

pub fn expect_only_covered_are_dropped(behind: Layout, layout: Layout, current: Pane) {
  sheet = layout.get(current)?.rect else panic("the current pane is shown")
  for pane in Pane.all.filter(each => each != current) {
    is_seen = behind.get(pane) is some(placement)
      and points(placement.rect).any(point => not points(sheet).has(point))
    expect layout.get(pane) == if is_seen { behind.get(pane) } else { none }
  }
}
