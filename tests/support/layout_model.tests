// A slow model of which layout is best. It lists every layout that a small screen allows, with its
// faults.
import panes { Orientation, Screen }
import ./fit_model { Member, all_stack, needs_column, reaching }
import ./geometry { Area, Range, has_room, is_at_hinge, overlap, runs, size_of, whole }
import ./worlds { World }

// The worst faults come first.
pub data Faults {
  stacks: Int = 0,
  blank: Int = 0,
  straddling: Int = 0,
  pairs_not_beside: Int = 0,
  list_not_beside_detail: Int = 0,
  off_preferred: Int = 0,
}

pub Faults is Ordered

// The shape says which pane is beside or above which. For each cut, hinges has the place at which
// two panes meet, or none if they share a region.
pub data Candidate { shape: Text, hinges: List<Int?> = [], areas: List<Area>, faults: Faults }

pub fn Candidate.hinge_count(self) -> Int { @hinges.count(hinge => hinge is not none) }

// What a pane takes of its side: all of it, or the largest run, the most central and the first.
fn taken(screen: Screen, axis: Orientation, side: Range, may_straddle: Bool) -> Range {
  all = runs(screen, axis, side)
  if may_straddle {
    return Range { start: all[0].start, end: all[all.size - 1].end }
  }

  best_first(screen, axis, all)[0]
}

fn best_first(screen: Screen, axis: Orientation, all: [Range]) -> List<Range> {
  bounds = whole(screen).range(axis)
  all.sorted_by(run => {
    (run.start - run.end, ((run.start - bounds.start) - (bounds.end - run.end)).abs(), run.start)
  })
}

// The pane may use this part of its side.
fn alone(screen: Screen, side: Area, part: Area, member: Member) -> Candidate {
  needs = member.needs
  area = Area {
    x: taken(screen, :vertical, part.x, needs.may_straddle),
    y: taken(screen, :horizontal, part.y, needs.may_straddle),
  }

  width = size_of(screen, area, :vertical)
  height = size_of(screen, area, :horizontal)
  faults = Faults {
    blank: size_of(screen, side, :vertical) * size_of(screen, side, :horizontal) - width * height,
    straddling: Int(Orientation.all.any(axis => runs(screen, axis, area.range(axis)).size > 1)),
    off_preferred: distance(width, needs.min_width, needs.preferred_width)
      + distance(height, needs.min_height, needs.preferred_height),
  }

  Candidate { shape: member.pane.name, areas: [area], faults }
}

fn distance(length: Int, minimum: Int, preferred: Int?) -> Int {
  (length - max(preferred else return 0, max(minimum, 1))).abs()
}

// Every way to seat the members by cutting area in two, and then each part in turn.
pub fn cuts(world: World, area: Area, members: [Member], column: Range? = none) -> List<Candidate> {
  if members is [only] {
    part = reaching(area, column, only.needs) else return []
    if not has_room(world.screen, part, only.needs) { return [] }
    return [alone(world.screen, area, part, only)]
  }

  var all = List<Candidate>()
  for split in 1..members.size {
    before = members[..split]
    after = members[split..]
    can_stack =
      members.any(member => member.pane == :detail) and (all_stack(before) or all_stack(after))

    for axis in Orientation.all {
      range = area.range(axis)
      for at in range.start..range.end {
        hinge = if is_at_hinge(world.screen, axis, at) { at } else { none }
        if hinge is none and axis == :horizontal and not can_stack { continue }
        start = hinge else (at + world.app.gap)
        var columns: List<Range?> = [column]
        if axis == :horizontal and hinge is none and needs_column(before, after) {
          columns = best_first(world.screen, :vertical, runs(world.screen, :vertical, area.x))
            .map(run => some(run))
        }

        // Each shape takes the best column that it fits in.
        var placed = Set<Text>()
        for shared in columns {
          seconds = cuts(world, area.with_range(axis, Range { ..range, start }), after, shared)
          found = cuts(world, area.with_range(axis, Range { ..range, end: at }), before, shared)
            .flat_map(first => seconds.map(second => joined(first, second, axis, hinge)))
            .filter(one => not placed.has(one.shape))
          placed.extend(found.map(one => one.shape))
          all.extend(found)
        }
      }
    }
  }

  all
}

fn joined(a: Candidate, b: Candidate, axis: Orientation, hinge: Int?) -> Candidate {
  // Three in a row have one shape, whichever cut was made first.
  parts =
    [a.shape, b.shape].map(shape => if shape.contains(axis.name) { shape } else { "({shape})" })
  Candidate {
    shape: parts.join(axis.name),
    hinges: a.hinges + [hinge] + b.hinges,
    areas: a.areas + b.areas,
    faults: Faults {
      stacks: a.faults.stacks + b.faults.stacks + Int(axis == :horizontal and hinge is none),
      blank: a.faults.blank + b.faults.blank,
      straddling: a.faults.straddling + b.faults.straddling,
      off_preferred: a.faults.off_preferred + b.faults.off_preferred,
    },
  }
}

// Adds the faults of the whole arrangement. The areas are in the same order as the members.
pub fn judged(candidate: Candidate, members: [Member]) -> Candidate {
  var faults = candidate.faults
  for j, later in candidate.areas {
    for i, earlier in candidate.areas[..j] {
      if overlap(earlier.y, later.y) { continue }
      faults.pairs_not_beside += 1
      if members[i].pane == :list and members[j].pane == :detail {
        faults.list_not_beside_detail = 1
      }
    }
  }

  Candidate { ..candidate, faults }
}

// Panes meet at a hinge where they can, so this keeps the cuts of each shape that use the most.
pub fn at_most_hinges(all: [Candidate]) -> List<Candidate> {
  var most = Map<Text, Int>()
  for one in all {
    most[one.shape] = max(most.get(one.shape) else 0, one.hinge_count())
  }

  all.filter(one => most.get(one.shape) == one.hinge_count())
}
