// Draws a mail app on several devices, and presses back until there's nothing to go back to.
// Then it drags a divider, and turns the device.
import panes { App, Hinge, Layout, Needs, Rect, Screen, Sizes, Visit }

const mail = App {
  list: Needs { min_width: 280, min_height: 200, preferred_width: 320 },
  detail: Needs { min_width: 360, min_height: 280 },
  supporting: Needs {
    min_width: 280,
    min_height: 160,
    preferred_width: 320,
    preferred_height: 240,
    when_crowded: :float,
    waits_for_visit: true,
  },
  gap: 20,
}

const stacking_mail = App {
  ..mail,
  supporting: Needs {
    min_width: 280,
    min_height: 160,
    preferred_height: 240,
    when_crowded: :stack,
  },
}

fn main() {
  phone = Screen { width: 400, height: 640 }
  book = Screen { width: 840, height: 560, hinges: [Hinge.vertical(400, 40)] }
  laptop = Screen { width: 700, height: 680, hinges: [Hinge.horizontal(320, 40)] }

  show("A phone", phone, mail)
  show("A tablet", Screen { width: 1280, height: 480 }, mail)
  show("A book, with a pane that stacks", book, stacking_mail)
  show("A book, read from right to left", Screen { ..book, direction: :right_to_left }, mail)
  show("A laptop", laptop, mail)
  show_drag(Screen { width: 1120, height: 800 }, 520)
}

fn show(title: Str, screen: Screen, app: App) {
  var history: List<Visit> = [
    Visit { pane: :list, item: "Inbox" },
    Visit { pane: :detail, item: "Lunch?" },
    Visit { pane: :list, item: "Inbox" },
    Visit { pane: :supporting, item: "Calendar" },
  ]

  Console.print(title)
  draw(screen, panes.arrange(screen, app, history))
  while panes.preview_back(screen, app, history) is some(back) {
    changes = back.changes.map(change => "{change}").join(", ")
    Console.print("Back {(history.size - back.history_size).with_noun("step", "steps")}: {changes}")
    history.truncate(back.history_size)
  }

  Console.print("")
}

fn show_drag(screen: Screen, position: Int) {
  history = [Visit { pane: :list, item: "Inbox" }, Visit { pane: :detail, item: "Lunch?" }]
  for each in panes.dividers(screen, mail, history) {
    range = "{each.lowest} to {each.highest}"
    Console.print("The {each.pane.name}'s divider is at {each.position()}, and goes from {range}")
  }

  sizes = panes.drag(screen, mail, history, Sizes {}, :list, position)
  Console.print("Dragged to {position}")
  draw(screen, panes.arrange(screen, mail, history, sizes))

  turned = Screen { width: screen.height, height: screen.width }
  Console.print("Turned upright, where the list gets as near to that as it can")
  draw(turned, panes.arrange(turned, mail, history, sizes))
}

// How much of the screen one character stands for.
const cell_width = 20
const cell_height = 40

fn draw(screen: Screen, layout: Layout) {
  columns = screen.width / cell_width
  var rows = List.filled(screen.height / cell_height, List.filled(columns, u8('#')))
  for region in screen.regions() { paint(edit rows, region, (_, _) => ' ') }

  for (pane, placement) in layout.shown() {
    rect = placement.rect
    labels = ["{pane.name}", "{placement.mode.name}", placement.item]
    last_column = rect.right / cell_width - rect.left / cell_width - 1
    last_row = rect.bottom / cell_height - rect.top / cell_height - 1
    paint(edit rows, rect, (column, row) => {
      is_side = column == 0 or column == last_column
      if row == 0 or row == last_row {
        return if is_side { '+' } else { '-' }
      }

      if is_side { '|' } else { labels.get(row - 1)?.get(column - 2) else ' ' }
    })
  }

  for row in rows { Console.print(row.utf8_lossy()) }
}

// Asks character_at for each cell of rect, by its place in rect.
fn paint(edit rows: List<List<u8>>, rect: Rect, character_at: fn(Int, Int) -> u8) {
  top = rect.top / cell_height
  left = rect.left / cell_width
  for row in top..rect.bottom / cell_height {
    for column in left..rect.right / cell_width {
      rows[row][column] = character_at(column - left, row - top)
    }
  }
}
