// The order in which panes were visited.
part history_proofs

import ./app { App, Pane }

// The item names what the pane showed, such as a message's id. It's only ever compared, and the
// empty one stands for what a pane shows before its first visit.
pub data Visit { pane: Pane, item: Text = "" }

// A visit and its position in the history. The item is borrowed, since it may be long.
data Stop { at: Size, item: Str }

// The latest visit to each pane, which is all of a history that a layout depends on.
pub type Recents { pub readonly current: Pane, list: Stop?, detail: Stop?, supporting: Stop? }

pub fn Recents.of(history: [Visit]) -> Recents {
  require not history.is_empty()

  Recents {
    current: history[history.size - 1].pane,
    list: last_stop(history, :list),
    detail: last_stop(history, :detail),
    supporting: last_stop(history, :supporting),
  }
}

// Returns the recents of earlier, which is this history without its last visit. It searches only
// for the pane of that visit, so that stepping back through a whole history takes linear time.
pub fn Recents.step_back(self, earlier: [Visit]) -> Recents {
  require not earlier.is_empty()

  current = earlier[earlier.size - 1].pane
  stop = last_stop(earlier, @current)
  match @current {
    :list => Recents { ..self, current, list: stop }
    :detail => Recents { ..self, current, detail: stop }
    :supporting => Recents { ..self, current, supporting: stop }
  }
}

fn last_stop(history: [Visit], pane: Pane) -> Stop? {
  at = try history.find_last_where(visit => visit.pane == pane)
  Stop { at, item: history[at].item }
}

fn Recents.stop(self, pane: Pane) -> read Stop? {
  match pane {
    :list => @list
    :detail => @detail
    :supporting => @supporting
  }
}

pub fn Recents.has_visited(self, pane: Pane) -> Bool { @stop(pane) is not none }

pub fn Recents.item(self, pane: Pane) -> Text { @stop(pane)?.item else "" }

// Returns every pane, latest first. Those that were never visited come last, with the main content
// ahead of the rest.
pub fn Recents.latest_first(self) -> List<Pane> {
  [Pane.detail, Pane.list, Pane.supporting].sorted_by(pane => -(@stop(pane)?.at else -1))
}

pub proof fn stepping_back_is_exact(history: [Visit]) {
  require history.size >= 2
  claim Recents.of(history).step_back(history[..history.size - 1])
    == Recents.of(history[..history.size - 1])
}
