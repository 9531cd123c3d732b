// The screens, apps and histories that the examples share, and short ways to read an answer.
import panes {
  App, Closed, Hinge, Layout, Length, Mode, Needs, Pane, Rect, Screen, Sizes, Visit, arrange,
  dividers,
}

pub fn rect(left: Length, top: Length, right: Length, bottom: Length) -> Rect {
  Rect { left, top, right, bottom }
}

pub const phone = Screen { width: 400, height: 800 }
pub const book = Screen { width: 840, height: 700, hinges: [Hinge.vertical(400, 40)] }
pub const laptop = Screen { width: 700, height: 840, hinges: [Hinge.horizontal(420)] }

pub fn visits(order: [Pane]) -> List<Visit> { order.map(pane => Visit { pane }) }

pub fn flat(width: Length) -> Screen { Screen { width, height: 800 } }

pub const mail = App {
  list: Needs { min_width: 300 },
  detail: Needs { min_width: 380 },
  supporting: Needs { min_width: 240 },
  gap: 20,
}

// Its list and its supporting pane have preferred widths, and its detail pane takes the rest.
pub const three_columns = App {
  list: Needs { min_width: 200, preferred_width: 300 },
  detail: Needs { min_width: 400 },
  supporting: Needs { min_width: 200, preferred_width: 400 },
}

pub const aside = Needs {
  min_width: 280,
  min_height: 160,
  preferred_width: 320,
  preferred_height: 240,
  when_crowded: :stack,
  waits_for_visit: true,
}

pub const reader = App {
  list: Needs { min_width: 280, min_height: 200, preferred_width: 320 },
  detail: Needs { min_width: 360, min_height: 280 },
  supporting: aside,
  gap: 24,
}

pub const floating_reader = App { ..reader, supporting: Needs { ..aside, when_crowded: :float } }

pub const straddling_reader = App {
  ..reader,
  detail: Needs { ..reader.detail, may_straddle: true },
}

pub const one_visit = visits([:detail])
pub const two_visits = visits([:list, :detail])
pub const three_visits = visits([:list, :detail, :supporting])

pub const tablet = flat(1280)
pub const upright = Screen { width: 800, height: 1280 }
pub const folded = Screen { width: 841, height: 701, hinges: [Hinge.vertical(420)] }
pub const hinged = Screen { width: 1114, height: 720, hinges: [Hinge.vertical(540, 34)] }

// The helpers from here to `listed` take the same arguments as `arrange`.
pub fn shown(
  screen: Screen,
  app: App,
  history: [Visit],
  sizes: Sizes = Sizes {},
  closed: Closed = Closed {},
) -> List<Pane> {
  panes_in(arrange(screen, app, history, sizes, closed))
}

pub fn rects(
  screen: Screen,
  app: App,
  history: [Visit],
  sizes: Sizes = Sizes {},
  closed: Closed = Closed {},
) -> List<Text> {
  arrange(screen, app, history, sizes, closed).shown().map(((_, placement)) => "{placement.rect}")
}

pub fn widths(
  screen: Screen,
  app: App,
  history: [Visit],
  sizes: Sizes = Sizes {},
  closed: Closed = Closed {},
) -> List<Int> {
  arrange(screen, app, history, sizes, closed)
    .shown()
    .map(((_, placement)) => Int(placement.rect.width()))
}

// Returns a line for each pane on the screen, such as "list tiled 300x800 at (0, 0)".
pub fn described(
  screen: Screen,
  app: App,
  history: [Visit],
  sizes: Sizes = Sizes {},
  closed: Closed = Closed {},
) -> List<Text> {
  layout = arrange(screen, app, history, sizes, closed)
  layout.shown().map(((pane, placement)) => "{pane.name} {placement.mode.name} {placement.rect}")
}

// Returns a line for each divider, such as "list vertical 24x800 at (320, 0), 280 to 896".
pub fn listed(
  screen: Screen,
  app: App,
  history: [Visit],
  sizes: Sizes = Sizes {},
  closed: Closed = Closed {},
) -> List<Text> {
  dividers(screen, app, history, sizes, closed).map(each => {
    "{each.pane.name} {each.orientation.name} {each.rect}, {each.lowest} to {each.highest}"
  })
}

pub fn panes_in(layout: Layout) -> List<Pane> { layout.shown().map(((pane, _)) => pane) }

pub fn has_sheet(layout: Layout) -> Bool {
  layout.shown().any(((_, placement)) => placement.mode == :sheet)
}

pub fn with_needs(app: App, pane: Pane, needs: Needs) -> App {
  match pane {
    :list => App { ..app, list: needs }
    :detail => App { ..app, detail: needs }
    :supporting => App { ..app, supporting: needs }
  }
}

// The panes that show, and for each two of them, whether they're "beside", "above" or neither.
pub data Arrangement { modes: List<(Pane, Mode)>, pairs: List<Text> }

pub fn arrangement_of(layout: Layout) -> Arrangement {
  shown = layout.shown()
  var pairs = List<Text>()
  for at, (_, later) in shown {
    pairs.extend(shown[..at].map(((_, earlier)) => relation(earlier.rect, later.rect)))
  }

  Arrangement { modes: shown.map(((pane, placement)) => (pane, placement.mode)), pairs }
}

fn relation(a: Rect, b: Rect) -> Text {
  if a.top < b.bottom and b.top < a.bottom { return "beside" }
  if a.left < b.right and b.left < a.right { "above" } else { "neither" }
}
