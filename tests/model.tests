// Compares the package with a slow model, which tries every cut of a small screen, unit by unit.
// It calls none of the package's own geometry.
import panes {
  App, Hinge, Insets, Layout, Mode, Needs, Orientation, Pane, Rect, Screen, Visit, arrange,
  preview_back,
}
import ./helpers { panes_in, with_needs }
import ./worlds {
  World, crowded_world_of, needs_of, ragged_world_of, tall_world_of, with_closed, with_sizes,
  world_of,
}

const world_count = 4000
const crowded_world_count = 1500
const ragged_world_count = 3000

pub data Range { start: Int, end: Int }

pub fn overlap(a: Range, b: Range) -> Bool { a.start < b.end and b.start < a.end }

// An axis is named by the orientation of the hinges that cut it.
pub data Area { x: Range, y: Range }

pub fn Area.range(self, axis: Orientation) -> Range {
  if axis == :vertical { @x } else { @y }
}

pub fn Area.with_range(self, axis: Orientation, range: Range) -> Area {
  if axis == :vertical { Area { ..self, x: range } } else { Area { ..self, y: range } }
}

pub fn across(axis: Orientation) -> Orientation {
  if axis == :vertical { :horizontal } else { :vertical }
}

pub fn area_of(rect: Rect) -> Area {
  Area {
    x: Range { start: rect.left, end: rect.right },
    y: Range { start: rect.top, end: rect.bottom },
  }
}

pub fn whole(screen: Screen) -> Area {
  Area {
    x: Range { start: screen.insets.left, end: screen.width - screen.insets.right },
    y: Range { start: screen.insets.top, end: screen.height - screen.insets.bottom },
  }
}

fn is_hidden(screen: Screen, axis: Orientation, at: Int) -> Bool {
  screen.hinges.any(h => h.orientation == axis and h.start <= at < h.start + h.thickness)
}

// Whether a hinge touches the line between units at - 1 and at.
pub fn is_at_hinge(screen: Screen, axis: Orientation, at: Int) -> Bool {
  screen.hinges.any(h => h.orientation == axis and h.start <= at <= h.start + h.thickness)
}

// The most visible units of range that one pane could have.
pub fn room(screen: Screen, axis: Orientation, range: Range, may_straddle: Bool) -> Int {
  var most = 0, run = 0
  for at in range.start..range.end {
    if not may_straddle and is_at_hinge(screen, axis, at) { run = 0 }
    if not is_hidden(screen, axis, at) { run += 1 }
    most = max(most, run)
  }

  most
}

// Returns the stretches of range that no hinge hides or cuts.
pub fn runs(screen: Screen, axis: Orientation, range: Range) -> List<Range> {
  var found = List<Range>()
  for at in range.start..range.end {
    if is_hidden(screen, axis, at) { continue }
    if not is_at_hinge(screen, axis, at) and edit found.last() is some(run) {
      run.end = at + 1
    } else {
      found.push(Range { start: at, end: at + 1 })
    }
  }

  found
}

pub fn has_room(screen: Screen, area: Area, needs: Needs) -> Bool {
  room(screen, :vertical, area.x, needs.may_straddle) >= max(1, needs.min_width)
    and room(screen, :horizontal, area.y, needs.may_straddle) >= max(1, needs.min_height)
}

// How much of the area's width or height no hinge hides.
pub fn size_of(screen: Screen, area: Area, axis: Orientation) -> Int {
  room(screen, axis, area.range(axis), true)
}

pub fn minimum_of(needs: Needs, axis: Orientation) -> Int {
  if axis == :vertical { needs.min_width } else { needs.min_height }
}

pub fn preference_of(needs: Needs, axis: Orientation) -> Int? {
  if axis == :vertical { needs.preferred_width } else { needs.preferred_height }
}

pub type Tiles = Map<Pane, Area>

pub fn tiles_of(layout: Layout) -> Tiles {
  Map.of(layout.shown(), ((pane, placement)) => (pane, area_of(placement.rect)))
}

// How much further below its preferred size each pane is after than before.
pub fn shortfall_changes(
  world: World,
  before: Tiles,
  after: Tiles,
  axis: Orientation,
) -> List<Int> {
  before.keys()
    .map(pane => shortfall(world, after, pane, axis) - shortfall(world, before, pane, axis))
}

fn shortfall(world: World, tiles: Tiles, pane: Pane, axis: Orientation) -> Int {
  preferred = preference_of(needs_of(world, pane), axis) else 0
  max(0, preferred - size_of(world.screen, tiles[pane], axis))
}

pub data Member { pane: Pane, needs: Needs }

// Returns the part of area that a pane may use if it has to reach the column, or none if it can't.
pub fn reaching(area: Area, column: Range?, needs: Needs) -> Area? {
  range = column else return area
  if not overlap(area.x, range) { return none }
  if needs.may_straddle { return area }
  Area {
    ..area,
    x: Range { start: max(area.x.start, range.start), end: min(area.x.end, range.end) },
  }
}

// Whether a stack of these two parts has one pane that can't straddle, and two that have to reach
// it.
pub fn needs_column(before: [Member], after: [Member]) -> Bool {
  lone = if before.size == 1 { before[0] } else { after[0] }
  before.size + after.size == 3 and not lone.needs.may_straddle
}

// Whether some cuts of area give every member its minimum. They're in screen order along x.
fn fits(
  world: World,
  area: Area,
  members: [Member],
  may_stack: Bool,
  column: Range? = none,
) -> Bool {
  if members is [only] {
    return reaching(area, column, only.needs) is some(part)
      and has_room(world.screen, part, only.needs)
  }

  for split in 1..members.size {
    before = members[..split]
    after = members[split..]
    can_stack = may_stack
      and members.any(member => member.pane == :detail)
      and (all_stack(before) or all_stack(after))

    for axis in Orientation.all {
      range = area.range(axis)
      is_flipped = axis == :vertical and world.screen.direction == :right_to_left
      for at in range.start..range.end {
        at_hinge = is_at_hinge(world.screen, axis, at)
        if not (at_hinge or axis == :vertical or can_stack) { continue }
        low = area.with_range(axis, Range { ..range, end: at })
        high = area.with_range(axis, Range {
          ..range,
          start: if at_hinge { at } else { at + world.app.gap },
        })

        var columns: List<Range?> = [column]
        if axis == :horizontal and not at_hinge and needs_column(before, after) {
          columns = runs(world.screen, :vertical, area.x).map(run => some(run))
        }

        for shared in columns {
          if fits(world, if is_flipped { high } else { low }, before, may_stack, shared)
              and fits(world, if is_flipped { low } else { high }, after, may_stack, shared) {
            return true
          }
        }
      }
    }
  }

  false
}

pub fn all_stack(members: [Member]) -> Bool {
  members.all(each => each.needs.when_crowded == :stack)
}

fn all_fit(world: World, members: [Member], may_stack: Bool = true) -> Bool {
  fits(world, whole(world.screen), members.sorted_by(member => Int(member.pane)), may_stack)
}

// The current pane, with its minimum lowered to what the screen could give it.
pub fn current_member(world: World) -> Member {
  pane = world.history[world.history.size - 1].pane
  needs = needs_of(world, pane)
  area = whole(world.screen)
  min_width = min(needs.min_width, room(world.screen, :vertical, area.x, needs.may_straddle))
  min_height = min(needs.min_height, room(world.screen, :horizontal, area.y, needs.may_straddle))
  Member { pane, needs: Needs { ..needs, min_width, min_height } }
}

// Returns the panes that should share the screen, and whether the current one floats over them.
pub fn expected_members(world: World) -> (List<Member>, Bool) {
  current = current_member(world)
  var order = List<Pane>()
  for visit in reverse world.history { order.push_unique(visit.pane) }
  for pane in [Pane.detail, Pane.list, Pane.supporting] {
    if world.app.needs(pane) is some(needs) and not needs.waits_for_visit {
      order.push_unique(pane)
    }
  }

  others = order[1..].filter_map(pane => Member { pane, needs: try world.app.needs(pane) })
  if all_fit(world, [current] + others) { return ([current] + others, false) }

  queue = ([current] + others).filter(member => member.needs.when_crowded != :float)
    + ([current] + others).filter(member => member.needs.when_crowded == :float)

  var members = List<Member>()
  for member in queue {
    if all_fit(world, members + [member]) { members.push(member) }
  }

  (members, not members.has(current))
}

fn is_usable(screen: Screen) -> Bool { has_room(screen, whole(screen), Needs {}) }

pub fn layout_of(world: World) -> Layout {
  arrange(world.screen, world.app, world.history, world.sizes, world.closed)
}

pub fn usable_worlds() -> List<World> {
  worlds = List.filled_by(world_count, seed => world_of(seed))
    + List.filled_by(crowded_world_count, seed => crowded_world_of(seed))
    + List.filled_by(crowded_world_count, seed => tall_world_of(seed))
  worlds.filter(world => is_usable(world.screen))
}

// Those worlds and the ragged ones, each with nothing remembered and with some sizes.
pub fn sized_worlds() -> List<World> {
  worlds = usable_worlds() + List.filled_by(ragged_world_count, seed => ragged_world_of(seed))
  worlds + List.filled_by(worlds.size, at => with_sizes(worlds[at], -at))
}

// The sized worlds, each with some panes closed.
pub fn closed_worlds() -> List<World> {
  worlds = sized_worlds()
  List.filled_by(worlds.size, at => with_closed(worlds[at], worlds.size + at))
}

test "a call fails only on a screen with no visible point" {
  for seed in 0..world_count {
    world = world_of(seed)
    if is_usable(world.screen) {
      _ = layout_of(world)
    } else {
      expect layout_of(world) fails :no_usable_region
    }
  }
}

test "a pane is hidden, stacked or floated only when no cuts could avoid it" {
  var modes = Map<(Int, Mode), Int>()
  for world in usable_worlds() {
    layout = layout_of(world)
    (members, floats) = expected_members(world)
    current = current_member(world).pane
    expect (layout.get(current)?.mode == :sheet) == floats

    // What's behind a sheet is laid out as if the sheet's pane weren't there.
    behind = if floats { without_sheet(world, members) } else { layout }
    expect panes_in(behind) == members.map(m => m.pane).sorted_by(p => Int(p))
    is_stacked = behind.shown().any(((_, placement)) => placement.mode == :stacked)
    expect is_stacked == not all_fit(world, members, may_stack: false)
    if floats { expect_only_covered_are_dropped(behind, layout, current) }
    for (_, placement) in layout.shown() { modes.increment((layout.shown().size, placement.mode)) }
  }

  // The worlds reach every mode, with two panes and with three.
  expect modes.size == 8 and modes.all((_, count) => count >= 10)
}

// What's behind a sheet, with no sizes remembered.
pub fn without_sheet(world: World, members: [Member]) -> Layout {
  app = with_needs(world.app, current_member(world).pane, Needs { min_width: 1000 })

  // The first member is the first that fitted, so making it current changes nothing else.
  item = world.history.last_where(visit => visit.pane == members[0].pane)?.item else ""
  arrange(
    world.screen,
    never_floating(app, members[0]),
    world.history + [Visit { pane: members[0].pane, item }],
  )
}

fn never_floating(app: App, member: Member) -> App {
  if member.needs.when_crowded != :float { return app }
  with_needs(app, member.pane, Needs { ..member.needs, when_crowded: :hide })
}

pub fn expect_only_covered_are_dropped(behind: Layout, layout: Layout, current: Pane) {
  sheet = layout.get(current)?.rect else panic("the current pane is shown")
  for pane in Pane.all.filter(each => each != current) {
    is_seen = behind.get(pane) is some(placement)
      and points(placement.rect).any(point => not points(sheet).has(point))
    expect layout.get(pane) == if is_seen { behind.get(pane) } else { none }
  }
}

fn points(rect: Rect) -> List<(Int, Int)> {
  var all = List<(Int, Int)>()
  for y in rect.top..rect.bottom {
    for x in rect.left..rect.right { all.push((x, y)) }
  }

  all
}

test "every pane has its minimum in visible units, and keeps off the hinges that it forbids" {
  for world in sized_worlds() {
    current = current_member(world)
    for (pane, placement) in layout_of(world).shown() {
      needs = if pane == current.pane { current.needs } else { needs_of(world, pane) }

      area = area_of(placement.rect)
      expect has_room(world.screen, area, needs)
      for axis in Orientation.all {
        Range { start, end } = area.range(axis)
        bounds = whole(world.screen).range(axis)
        expect bounds.start <= start and end <= bounds.end
        expect not is_hidden(world.screen, axis, start)
          and not is_hidden(world.screen, axis, end - 1)
        expect needs.may_straddle
          or room(world.screen, axis, area.range(axis), false) == end - start
      }
    }
  }
}

test "tiled panes have a hinge or the gap between them" {
  for world in sized_worlds() {
    tiled =
      layout_of(world).shown().map(((_, placement)) => placement).filter(p => p.mode != :sheet)
    for i, a in tiled {
      for b in tiled[..i] {
        expect are_parted(world, area_of(a.rect), area_of(b.rect))
          or are_parted(world, area_of(b.rect), area_of(a.rect))
      }
    }
  }
}

fn are_parted(world: World, first: Area, second: Area) -> Bool {
  for axis in Orientation.all {
    start = first.range(axis).end
    end = second.range(axis).start
    if end - start >= world.app.gap { return true }
    for at in start..=end {
      if is_at_hinge(world.screen, axis, at) { return true }
    }
  }

  false
}

// What's on top at each point: the pane, its item and whether it's a sheet. It leaves out the
// pane's rectangle, which could change under a sheet without being seen.
fn picture(layout: Layout) -> Map<(Int, Int), Text> {
  var painted = Map<(Int, Int), Text>()
  for (pane, placement) in layout.shown() {
    look = "{pane.name} {placement.item} {placement.mode == :sheet}"
    for point in points(placement.rect) { painted[point] = look }
  }

  painted
}

test "going back stops at the latest step that paints another picture" {
  set_time_limit(120s)
  for world in sized_worlds() + closed_worlds() {
    layouts = List
      .filled_by(world.history.size, at => at + 1)
      .map(
        size => arrange(world.screen, world.app, world.history[..size], world.sizes, world.closed)
      )
    now = picture(layout_of(world))
    at = layouts.find_last_where(layout => picture(layout) != now)
    back = preview_back(world.screen, world.app, world.history, world.sizes, world.closed)
    expect back?.history_size == at.map(index => index + 1)
    if at is some(index) { expect back?.layout == layouts[index] }
  }
}

test "turning the screen around and reading it the other way mirrors the layout" {
  for world in sized_worlds() {
    screen = world.screen
    turned = Screen {
      ..screen,
      hinges: screen.hinges.map(hinge => if hinge.orientation == :horizontal {
        hinge
      } else {
        Hinge { ..hinge, start: screen.width - hinge.start - hinge.thickness }
      }),
      insets: Insets { ..screen.insets, left: screen.insets.right, right: screen.insets.left },
      direction: if screen.direction == :left_to_right { :right_to_left } else { :left_to_right },
    }

    expect layout_of(World { ..world, screen: turned }).shown().map(((_, p)) => p.rect)
      == layout_of(world).shown().map(((_, p)) => {
        Rect { ..p.rect, left: screen.width - p.rect.right, right: screen.width - p.rect.left }
      })
  }
}

test "nothing moves when the user steps to a pane that's showing" {
  for world in sized_worlds() {
    layout = layout_of(world)
    current = current_member(world)

    // A sheet, or a pane that's below its minimum, only stays while it's current.
    if layout.get(current.pane)?.mode == :sheet or world.app.needs(current.pane) != current.needs {
      continue
    }

    for (pane, placement) in layout.shown() {
      history = world.history + [Visit { pane, item: placement.item }]
      expect layout_of(World { ..world, history }) == layout
    }
  }
}
