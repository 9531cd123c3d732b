// The terms in which the package's promises are made. They're written on the caller's own numbers,
// and share no geometry with the code that they judge.
import ./app { App, Needs, Pane }
import ./change { Change }
import ./closed { Closed }
import ./divider { Divider }
import ./geometry { Rect }
import ./history { Visit }
import ./layout { Layout, Placement }
import ./screen { Hinge, Orientation, Screen }
import ./sizes { Sizes }

// Whether some of rect is under the hinge, or rect reaches both sides of it.
pub spec fn straddles(rect: Rect, hinge: Hinge) -> Bool {
  match hinge.orientation {
    :vertical => rect.left < hinge.start + hinge.thickness and hinge.start < rect.right
    :horizontal => rect.top < hinge.start + hinge.thickness and hinge.start < rect.bottom
  }
}

// Whether the unit square at (x, y) is inside the insets and under no hinge.
pub spec fn is_usable(screen: Screen, x: Int, y: Int) -> Bool {
  screen.insets.left <= x < screen.width - screen.insets.right
    and screen.insets.top <= y < screen.height - screen.insets.bottom
    and every hinge in screen.hinges {
      not (hinge.start
        <= (if hinge.orientation == :vertical { x } else { y })
        < hinge.start + hinge.thickness)
    }
}

// Whether rect isn't empty, and its first and last corners are usable, so it's inside the insets.
pub spec fn can_be_seen(rect: Rect, screen: Screen) -> Bool {
  rect.left < rect.right
    and rect.top < rect.bottom
    and is_usable(screen, rect.left, rect.top)
    and is_usable(screen, rect.right - 1, rect.bottom - 1)
}

// Whether rect is inside the insets, and no hinge hides or cuts any of it.
pub spec fn is_in_the_clear(rect: Rect, screen: Screen) -> Bool {
  can_be_seen(rect, screen) and every hinge in screen.hinges { not straddles(rect, hinge) }
}

pub spec fn is_within(inner: Rect, outer: Rect) -> Bool {
  outer.left <= inner.left
    and inner.right <= outer.right
    and outer.top <= inner.top
    and inner.bottom <= outer.bottom
}

// Whether each is in a row above the later ones, or to their left in the same row.
pub spec fn are_in_reading_order(rects: [Rect]) -> Bool {
  every j, b in rects {
    every a in rects[..j] {
      a.bottom <= b.top or (a.top == b.top and a.bottom == b.bottom and a.right <= b.left)
    }
  }
}

// Whether a hinge of this orientation hides the column, or the row, at this position.
pub spec fn is_hidden(screen: Screen, orientation: Orientation, at: Int) -> Bool {
  any hinge in screen.hinges {
    hinge.orientation == orientation and hinge.start <= at < hinge.start + hinge.thickness
  }
}

pub spec fn count_visible(screen: Screen, orientation: Orientation, start: Int, end: Int) -> Int {
  range_list(start, end).count(at => not is_hidden(screen, orientation, at))
}

pub spec fn visible_width(rect: Rect, screen: Screen) -> Int {
  count_visible(screen, :vertical, rect.left, rect.right)
}

pub spec fn visible_height(rect: Rect, screen: Screen) -> Int {
  count_visible(screen, :horizontal, rect.top, rect.bottom)
}

pub spec fn is_large_enough(rect: Rect, screen: Screen, needs: Needs) -> Bool {
  visible_width(rect, screen) >= needs.min_width
    and visible_height(rect, screen) >= needs.min_height
}

pub spec fn are_apart(a: Rect, b: Rect) -> Bool {
  a.right <= b.left or b.right <= a.left or a.bottom <= b.top or b.bottom <= a.top
}

// Whether no two panes overlap, unless one of them is a sheet.
pub spec fn only_sheets_overlap(layout: Layout) -> Bool {
  every one: Pane, other: Pane {
    if one != other and layout.get(one) is some(a) and layout.get(other) is some(b) {
      a.mode == :sheet or b.mode == :sheet or are_apart(a.rect, b.rect)
    }
  }
}

// Whether the current pane is shown, and is on top of any pane that it overlaps.
pub spec fn shows_uncovered(layout: Layout, current: Pane) -> Bool {
  layout.get(current) is some(own) and every pane: Pane {
    if pane != current and layout.get(pane) is some(other) {
      other.mode != :sheet and (own.mode == :sheet or are_apart(own.rect, other.rect))
    }
  }
}

// Whether the current pane is drawn, and nothing that's drawn after it overlaps it.
pub spec fn draws_uncovered(drawn: [(Pane, Placement)], current: Pane) -> Bool {
  any at in 0..drawn.size {
    drawn[at].0 == current
      and every later in at + 1..drawn.size { are_apart(drawn[at].1.rect, drawn[later].1.rect) }
  }
}

pub spec fn has_point(rect: Rect, x: Int, y: Int) -> Bool {
  rect.left <= x < rect.right and rect.top <= y < rect.bottom
}

// Whether the pane is at (x, y), and no sheet is over it there.
pub spec fn is_on_top(layout: Layout, pane: Pane, x: Int, y: Int) -> Bool {
  layout.get(pane) is some(own) and has_point(own.rect, x, y) and every other: Pane {
    if other != pane and layout.get(other) is some(over) and over.mode == :sheet {
      not has_point(over.rect, x, y)
    }
  }
}

// Whether each pane that's shown has a corner that no sheet covers.
pub spec fn none_is_buried(layout: Layout) -> Bool {
  every pane: Pane {
    if layout.get(pane) is some(own) {
      is_on_top(layout, pane, own.rect.left, own.rect.top)
        or is_on_top(layout, pane, own.rect.right - 1, own.rect.bottom - 1)
    }
  }
}

pub spec fn stays_visible(layout: Layout, screen: Screen) -> Bool {
  every pane: Pane {
    if layout.get(pane) is some(placement) { can_be_seen(placement.rect, screen) }
  }
}

pub spec fn keeps_off_hinges(layout: Layout, screen: Screen, app: App) -> Bool {
  every pane: Pane {
    if layout.get(pane) is some(placement) {
      app.needs(pane) is some(needs)
        and (needs.may_straddle
          or every hinge in screen.hinges { not straddles(placement.rect, hinge) })
    }
  }
}

pub spec fn keeps_companions_large_enough(
  layout: Layout,
  screen: Screen,
  app: App,
  current: Pane,
) -> Bool {
  every pane: Pane {
    if pane != current and layout.get(pane) is some(placement) {
      app.needs(pane) is some(needs) and is_large_enough(placement.rect, screen, needs)
    }
  }
}

// Whether a pane with these needs could be given rect, whatever its size.
pub spec fn is_allowed(rect: Rect, screen: Screen, needs: Needs) -> Bool {
  if needs.may_straddle { can_be_seen(rect, screen) } else { is_in_the_clear(rect, screen) }
}

// Whether the current pane has its minimum along each axis, or else as much as any place would
// give.
pub spec fn gives_current_its_due(layout: Layout, screen: Screen, app: App, current: Pane) -> Bool {
  layout.get(current) is some(own) and app.needs(current) is some(needs) and every rect: Rect {
    if is_allowed(rect, screen, needs) {
      visible_width(own.rect, screen) >= min(needs.min_width, visible_width(rect, screen))
        and visible_height(own.rect, screen) >= min(needs.min_height, visible_height(rect, screen))
    }
  }
}

// Whether each pane that's shown has the item of its latest visit, or the empty one if it had none.
pub spec fn shows_latest_items(layout: Layout, history: [Visit]) -> Bool {
  every pane: Pane {
    if layout.get(pane) is some(placement) {
      placement.item == (history.last_where(visit => visit.pane == pane)?.item else "")
    }
  }
}

// Whether the same panes show the same items in the same places, and the same one is a sheet.
pub spec fn look_the_same(one: Layout, other: Layout) -> Bool {
  every pane: Pane {
    if one.get(pane) is some(a) {
      other.get(pane) is some(b)
        and a.rect == b.rect
        and a.item == b.item
        and (a.mode == :sheet) == (b.mode == :sheet)
    } else {
      other.get(pane) is none
    }
  }
}

// Whether one layout has the pane on top at (x, y) and the other doesn't, or they disagree on its
// item or on whether it's a sheet. It ignores what happens to the pane anywhere else.
pub spec fn differ_at(one: Layout, other: Layout, pane: Pane, x: Int, y: Int) -> Bool {
  if is_on_top(one, pane, x, y) and is_on_top(other, pane, x, y) {
    one.get(pane) is some(a)
      and other.get(pane) is some(b)
      and (a.item != b.item or (a.mode == :sheet) != (b.mode == :sheet))
  } else {
    is_on_top(one, pane, x, y) or is_on_top(other, pane, x, y)
  }
}

// Whether they differ at a point that no inset, hinge or sheet hides.
pub spec fn differ_in_plain_sight(one: Layout, other: Layout, screen: Screen) -> Bool {
  any pane: Pane, x: Int, y: Int {
    is_usable(screen, x, y) and differ_at(one, other, pane, x, y)
  }
}

pub spec fn happens(change: Change, from: Layout, to: Layout) -> Bool {
  match change {
    :appears(pane) => from.get(pane) is none and to.get(pane) is not none
    :disappears(pane) => from.get(pane) is not none and to.get(pane) is none
    :moves(pane) => from.get(pane) is some(a) and to.get(pane) is some(b) and a.rect != b.rect
    :changes_item(pane) =>
      from.get(pane) is some(a) and to.get(pane) is some(b) and a.item != b.item
    :floats(pane) => from.get(pane) is some(a) and a.mode != :sheet and to.get(pane)?.mode == :sheet
    :docks(pane) => from.get(pane)?.mode == :sheet and to.get(pane) is some(b) and b.mode != :sheet
  }
}

pub spec fn position_of(divider: Divider) -> Int {
  if divider.orientation == :vertical { divider.rect.left } else { divider.rect.top }
}

// Whether the same dividers are listed, the pane's is at position or the nearer end of its range,
// and the other is where it was.
pub spec fn lands(before: [Divider], after: [Divider], pane: Pane, position: Int) -> Bool {
  after.size == before.size and every at, was in before {
    after[at].pane == was.pane
      and after[at].orientation == was.orientation
      and position_of(after[at])
        == if was.pane == pane {
          max(was.lowest, min(position, was.highest))
        } else {
          position_of(was)
        }
  }
}

// Whether the same panes are shown, in the same modes and with the same items.
pub spec fn have_the_same_panes(one: Layout, other: Layout) -> Bool {
  every pane: Pane {
    one.get(pane)?.mode == other.get(pane)?.mode and one.get(pane)?.item == other.get(pane)?.item
  }
}

// Whether the divider is the gap at its own pane's edge, on the side where the other panes are.
pub spec fn borders_its_pane(divider: Divider, layout: Layout, screen: Screen, app: App) -> Bool {
  own = layout.get(divider.pane)?.rect else return false
  gap = divider.rect
  is_list = divider.pane == :list
  match divider.orientation {
    :vertical => gap.right - gap.left == app.gap
      and if is_list == (screen.direction == :left_to_right) {
        own.right == gap.left
      } else {
        gap.right == own.left
      }
    :horizontal => gap.bottom - gap.top == app.gap
      and if is_list { own.bottom == gap.top } else { gap.bottom == own.top }
  }
}

// Whether the pane is closed, and isn't the one that the user is in.
pub spec fn is_put_away(pane: Pane, closed: Closed, current: Pane) -> Bool {
  pane != current
    and ((pane == :list and closed.list) or (pane == :supporting and closed.supporting))
}

// Whether both remember the same width and the same height for the pane.
pub spec fn remember_the_same(one: Sizes, other: Sizes, pane: Pane) -> Bool {
  match pane {
    :list => one.list_width == other.list_width and one.list_height == other.list_height
    :detail => true
    :supporting => one.supporting_width == other.supporting_width
      and one.supporting_height == other.supporting_height
  }
}

// How far the pane is below its preferred width, if the orientation is vertical, or else its
// height.
pub spec fn shortfall(
  layout: Layout,
  screen: Screen,
  app: App,
  pane: Pane,
  way: Orientation,
) -> Int {
  own = layout.get(pane) else return 0
  needs = app.needs(pane) else return 0
  (minimum, preferred, size) = match way {
    :vertical => (needs.min_width, needs.preferred_width, visible_width(own.rect, screen))
    :horizontal => (needs.min_height, needs.preferred_height, visible_height(own.rect, screen))
  }

  wanted = preferred else return 0
  max(0, max(wanted, max(minimum, 1)) - size)
}

// Whether a pane that's short of its preferred size only gains if another ends up short, or
// shorter.
pub spec fn no_gain_is_free(before: Layout, after: Layout, screen: Screen, app: App) -> Bool {
  every pane: Pane, way: Orientation {
    if shortfall(after, screen, app, pane, way) < shortfall(before, screen, app, pane, way) {
      any other: Pane {
        shortfall(after, screen, app, other, way) > shortfall(before, screen, app, other, way)
      }
    }
  }
}
