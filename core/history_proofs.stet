// Why a history says the same about the other panes once some panes' visits are stripped from it.
part of history

// The history without its visits to panes that the app lacks.
pub spec fn visits_to(app: App, history: [Visit]) -> [Visit] {
  history.filter(visit => app.needs(visit.pane) is not none)
}

// Whether the two say the same about every pane that the app has, and put those in the same order.
pub spec fn Recents.agrees_with(self, other: Recents, app: App) -> Bool {
  @current == other.current and every a: Pane, b: Pane {
    if app.needs(a) is not none and app.needs(b) is not none {
      @stop(a)?.item == other.stop(a)?.item
        and ((@stop(a)?.at else -1) < (@stop(b)?.at else -1))
          == ((other.stop(a)?.at else -1) < (other.stop(b)?.at else -1))
    }
  }
}

pub proof fn stripping_keeps_the_rest(app: App, history: [Visit], stripped: [Visit]) {
  require history.size > 0, app.needs(history[history.size - 1].pane) is not none
  require stripped == visits_to(app, history)
  claim stripped.size > 0 and Recents.of(history).agrees_with(Recents.of(stripped), app)

  prove stripped == visits_to(app, history[..history.size - 1]) + [history[history.size - 1]]
  prove every a: Pane, b: Pane {
    if app.needs(a) is not none and app.needs(b) is not none {
      keeps_last_visits(history, stripped, a, b)
    }
  } by {
    stripping_keeps_last_visits(app, history, a, b)
  }
}

// A pane that was never visited counts as earlier than all that were.
spec fn last_at(history: [Visit], pane: Pane) -> Int {
  history.find_last_where(visit => visit.pane == pane) else -1
}

// Whether a's latest visit is the same in both, and is before b's in both or in neither.
spec fn keeps_last_visits(history: [Visit], stripped: [Visit], a: Pane, b: Pane) -> Bool {
  history.get(last_at(history, a)) == stripped.get(last_at(stripped, a))
    and (last_at(history, a) < last_at(history, b)) == (last_at(stripped, a) < last_at(stripped, b))
}

proof fn stripping_keeps_last_visits(app: App, history: [Visit], a: Pane, b: Pane) {
  claim if app.needs(a) is not none and app.needs(b) is not none {
    keeps_last_visits(history, visits_to(app, history), a, b)
  }

  decreases history.size

  if history.last() is some(last) {
    earlier = history[..history.size - 1]
    stripping_keeps_last_visits(app, earlier, a, b)
  }
}
