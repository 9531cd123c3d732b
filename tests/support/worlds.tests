// Small screens and apps, on which a test can look at every point.
import panes {
  App, Closed, Direction, Hinge, Insets, Layout, Length, Needs, Pane, Screen, Sizes, Visit,
  WhenCrowded, arrange,
}
import random { Rng }
import ./geometry { is_usable }
import ./helpers { with_needs }

pub data World {
  screen: Screen,
  app: App,
  history: List<Visit>,
  sizes: Sizes = Sizes {},
  closed: Closed = Closed {},
}

pub fn needs_of(world: World, pane: Pane) -> Needs {
  world.app.needs(pane) else panic("only the app's panes are visited or shown")
}

pub fn layout_of(world: World) -> Layout {
  arrange(world.screen, world.app, world.history, world.sizes, world.closed)
}

pub const world_count = 4000
const crowded_world_count = 1500
const ragged_world_count = 3000
const uneven_world_count = 20_000

// The plain, crowded and tall worlds whose screens have some room.
pub fn usable_worlds() -> List<World> {
  worlds = List.filled_by(world_count, seed => world_of(seed))
    + List.filled_by(crowded_world_count, seed => crowded_world_of(seed))
    + List.filled_by(crowded_world_count, seed => tall_world_of(seed))
  worlds.filter(world => is_usable(world.screen))
}

// Those worlds and the ragged ones, each with nothing remembered and with some sizes.
pub fn sized_worlds() -> List<World> {
  worlds = usable_worlds() + List.filled_by(ragged_world_count, seed => ragged_world_of(seed))
  worlds + List.filled_by(worlds.size, at => with_sizes(worlds[at], -at))
}

// The sized worlds, each with some panes closed.
pub fn closed_worlds() -> List<World> {
  worlds = sized_worlds()
  List.filled_by(worlds.size, at => with_closed(worlds[at], worlds.size + at))
}

// The usable worlds, and many whose screens are cut unevenly.
pub fn worlds_for_sharing() -> List<World> {
  usable_worlds() + List.filled_by(uneven_world_count, seed => uneven_world_of(seed))
}

// The same worlds, enlarged so that a wrong share can't pass for rounding.
pub fn magnified(worlds: [World]) -> List<World> { worlds.map(world => enlarged(world, 12)) }

// A seed gives a busier world than generated values do, whose sizes are mostly 0 or huge.
pub fn world_of(seed: Int) -> World {
  var rng = random.new(seed)
  screen = some_screen(edit rng)
  app = App {
    list: if rng.below(8) == 0 { none } else { some_needs(edit rng) },
    detail: some_needs(edit rng),
    supporting: if rng.below(8) == 0 { none } else { some_needs(edit rng) },
    gap: rng.below(3),
  }

  present = Pane.all.filter(pane => app.needs(pane) is not none)
  var history = List<Visit>()
  for _ in 0..=rng.below(7) {
    history.push(Visit { pane: present[rng.below(present.size)], item: ["", "a"][rng.below(2)] })
  }

  World { screen, app, history }
}

// Three wide panes that mostly stack, on a screen that hinges divide. Few other worlds have a stack
// of three that meets a hinge.
pub fn crowded_world_of(seed: Int) -> World {
  var rng = random.new(seed)
  width = 7 + rng.below(6)
  height = 4 + rng.below(4)
  var hinges = List<Hinge>()
  for _ in 0..=rng.below(2) {
    hinges.push(Hinge.vertical(1 + rng.below(width - 1), rng.below(2)))
  }

  if rng.below(3) == 0 { hinges.push(Hinge.horizontal(1 + rng.below(height - 1))) }

  app = App {
    list: crowded_needs(edit rng),
    detail: crowded_needs(edit rng),
    supporting: crowded_needs(edit rng),
    gap: rng.below(2),
  }

  history = List.filled_by(3, _ => Visit { pane: Pane.all[rng.below(3)] })
  World { screen: Screen { width, height, hinges }, app, history }
}

// The same, on a screen that a fold cuts into rows. One pane is taller than either row.
pub fn tall_world_of(seed: Int) -> World {
  world = crowded_world_of(seed)
  screen = Screen { ..world.screen, height: 8, hinges: [Hinge.horizontal(4)] }
  pane = Pane.all[seed % 3]
  tall = Needs { ..needs_of(world, pane), min_height: 5, may_straddle: true }
  World { ..world, screen, app: with_needs(world.app, pane, tall) }
}

// Three panes of many sizes, on a screen that's cut both ways. A pane often ends at a hinge that
// its neighbor crosses, so their edges don't line up.
pub fn ragged_world_of(seed: Int) -> World {
  var rng = random.new(seed)
  var hinges: List<Hinge> = [Hinge.horizontal(2 + rng.below(7), rng.below(2))]
  if rng.below(2) == 0 { hinges.push(Hinge.vertical(2 + rng.below(10), rng.below(2))) }
  direction = Direction.all[rng.below(2)]
  app = App {
    list: ragged_needs(edit rng),
    detail: ragged_needs(edit rng),
    supporting: ragged_needs(edit rng),
    gap: rng.below(2),
  }

  history = List.filled_by(3, _ => Visit { pane: Pane.all[rng.below(3)] })
  World { screen: Screen { width: 14, height: 11, hinges, direction }, app, history }
}

// Three panes that mostly stack and prefer far more than they need, in a window with no hinge.
pub fn window_world_of(seed: Int) -> World {
  var rng = random.new(seed)
  screen = Screen {
    width: 2 + rng.below(20),
    height: 2 + rng.below(20),
    insets: Insets { left: rng.below(2), bottom: rng.below(2) },
    direction: Direction.all[rng.below(2)],
  }

  app = App {
    list: eager_needs(edit rng),
    detail: eager_needs(edit rng),
    supporting: eager_needs(edit rng),
    gap: rng.below(3),
  }

  history = List.filled_by(3, _ => Visit { pane: Pane.all[rng.below(3)] })
  World { screen, app, history }
}

// The same panes, on a screen that's cut unevenly. Some have to cross a hinge, and their neighbors
// stop at it.
pub fn uneven_world_of(seed: Int) -> World {
  var rng = random.new(-seed)
  world = window_world_of(seed)
  width = 9 + rng.below(8)
  height = 9 + rng.below(8)
  var hinges = List<Hinge>()
  if seed % 3 != 0 {
    hinges.push(Hinge.vertical(2 + rng.below(width - 4), rng.below(2)))
  }

  if seed % 3 != 1 {
    hinges.push(Hinge.horizontal(2 + rng.below(height - 4), rng.below(2)))
  }

  World { ..world, screen: Screen { ..world.screen, width, height, hinges } }
}

fn eager_needs(edit rng: Rng) -> Needs {
  Needs {
    min_width: rng.below(9),
    min_height: rng.below(9),
    preferred_width: if rng.below(4) == 0 { none } else { rng.below(16) },
    preferred_height: if rng.below(4) == 0 { none } else { rng.below(16) },
    may_straddle: rng.below(2) == 0,
    when_crowded: if rng.below(2) == 0 { :stack } else { WhenCrowded.all[rng.below(3)] },
  }
}

fn ragged_needs(edit rng: Rng) -> Needs {
  Needs { ..crowded_needs(edit rng), min_width: 3 + rng.below(6), min_height: rng.below(8) }
}

fn crowded_needs(edit rng: Rng) -> Needs {
  Needs {
    ..some_needs(edit rng),
    min_width: 1 + rng.below(7),
    when_crowded: if rng.below(3) == 0 { :hide } else { :stack },
    waits_for_visit: false,
  }
}

// Its hinges may overlap, and may be outside it.
fn some_screen(edit rng: Rng) -> Screen {
  width = rng.below(15)
  height = 1 + rng.below(9)
  var hinges = List<Hinge>()
  for _ in 0..rng.below(4) {
    hinges.push(Hinge.vertical(rng.below(width + 3) - 1, rng.below(3)))
  }

  for _ in 0..rng.below(3) {
    hinges.push(Hinge.horizontal(rng.below(height + 3) - 1, rng.below(2)))
  }

  rng.shuffle(edit hinges)

  [left, top, right, bottom] = [0; 4].map(_ => rng.below(6) / 5) else panic("there are four")
  direction = if rng.below(2) == 0 { Direction.left_to_right } else { :right_to_left }
  Screen { width, height, hinges, insets: Insets { left, top, right, bottom }, direction }
}

fn some_needs(edit rng: Rng) -> Needs {
  Needs {
    min_width: rng.below(6),
    min_height: rng.below(4),
    preferred_width: if rng.below(2) == 0 { none } else { rng.below(9) },
    preferred_height: if rng.below(2) == 0 { none } else { rng.below(6) },
    may_straddle: rng.below(3) == 0,
    when_crowded: WhenCrowded.all[rng.below(3)],
    waits_for_visit: rng.below(5) == 0,
  }
}

// Each size is remembered in two worlds of three, and may be too small or too large.
pub fn with_sizes(world: World, seed: Int) -> World {
  var rng = random.new(seed)
  sizes = Sizes {
    list_width: some_size(edit rng),
    list_height: some_size(edit rng),
    supporting_width: some_size(edit rng),
    supporting_height: some_size(edit rng),
  }

  World { ..world, sizes }
}

fn some_size(edit rng: Rng) -> Length? {
  if rng.below(3) == 0 { none } else { rng.below(12) }
}

// The list, the supporting pane or both are closed, even if the app lacks one or it's current.
pub fn with_closed(world: World, seed: Int) -> World {
  var rng = random.new(seed)
  choice = rng.below(3)
  World { ..world, closed: Closed { list: choice != 0, supporting: choice != 1 } }
}

// Multiplies every length, and leaves out the insets.
pub fn enlarged(world: World, scale: Int) -> World {
  screen = Screen {
    ..world.screen,
    width: world.screen.width * scale,
    height: world.screen.height * scale,
    insets: Insets {},
    hinges: world.screen.hinges.map(hinge => {
      Hinge { ..hinge, start: hinge.start * scale, thickness: hinge.thickness * scale }
    }),
  }

  app = App {
    list: world.app.list.map(needs => enlarged_needs(needs, scale)),
    detail: enlarged_needs(world.app.detail, scale),
    supporting: world.app.supporting.map(needs => enlarged_needs(needs, scale)),
    gap: world.app.gap * scale,
  }

  World { ..world, screen, app }
}

fn enlarged_needs(needs: Needs, scale: Int) -> Needs {
  Needs {
    ..needs,
    min_width: max(1, needs.min_width) * scale,
    min_height: max(1, needs.min_height) * scale,
    preferred_width: needs.preferred_width.map(width => Length(width * scale)),
    preferred_height: needs.preferred_height.map(height => Length(height * scale)),
  }
}
