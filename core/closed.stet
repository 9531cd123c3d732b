// The panes that a user has closed. The caller keeps the marks, and passes them to each call.
import ./app { App, Pane }

// The detail pane can't be closed. To open a pane again, set its mark to false.
pub data Closed { list: Bool = false, supporting: Bool = false }

// Returns the app without the panes that are put away. The current pane is always shown, so it
// stays even if it's closed.
pub fn without_closed(app: App, closed: Closed, current: Pane) -> App {
  App {
    ..app,
    list: if closed.list and current != :list { none } else { app.list },
    supporting: if closed.supporting and current != :supporting { none } else { app.supporting },
  }
}
