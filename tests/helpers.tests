import panes { App, Hinge, Length, Needs, Pane, Rect, Screen, Visit, arrange }

pub fn rect(left: Length, top: Length, right: Length, bottom: Length) -> Rect {
  Rect { left, top, right, bottom }
}

pub const phone = Screen { width: 400, height: 800 }
pub const book = Screen { width: 840, height: 700, hinges: [Hinge.vertical(400, 40)] }
pub const laptop = Screen { width: 700, height: 840, hinges: [Hinge.horizontal(420)] }

pub fn visits(order: [Pane]) -> List<Visit> { order.map(pane => Visit { pane }) }

pub fn flat(width: Length) -> Screen { Screen { width, height: 800 } }

pub const mail = App {
  list: Needs { min_width: 300 },
  detail: Needs { min_width: 380 },
  supporting: Needs { min_width: 240 },
  gap: 20,
}

pub fn shown(screen: Screen, app: App, order: [Pane]) -> List<Pane> {
  arrange(screen, app, visits(order)).shown().map(((pane, _)) => pane)
}

// Returns a line for each pane on the screen, such as "list tiled 300x800 at (0, 0)".
pub fn described(screen: Screen, app: App, order: [Pane]) -> List<Text> {
  layout = arrange(screen, app, visits(order))
  layout.shown().map(((pane, placement)) => "{pane.name} {placement.mode.name} {placement.rect}")
}
