// The order in which panes were visited.
import ./app { Pane }

// The item names what the pane showed, such as a message's id. It's only ever compared, and the
// empty one stands for what a pane shows before its first visit.
pub data Visit { pane: Pane, item: Text = "" }
