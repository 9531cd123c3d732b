import panes { Hinge, Length, Pane, Rect, Screen, Visit }

pub fn rect(left: Length, top: Length, right: Length, bottom: Length) -> Rect {
  Rect { left, top, right, bottom }
}

pub const phone = Screen { width: 400, height: 800 }
pub const book = Screen { width: 840, height: 700, hinges: [Hinge.vertical(400, 40)] }
pub const laptop = Screen { width: 700, height: 840, hinges: [Hinge.horizontal(420)] }

pub fn visits(order: [Pane]) -> List<Visit> { order.map(pane => Visit { pane }) }
