// How remembered sizes change a layout.
import panes { App, Hinge, Needs, Screen, Sizes, Visit, arrange, dividers, preview_back }
import ./support/divider_model { expected_resizing }
import ./support/fit_model {
  current_member, expect_only_covered_are_dropped, expected_members, without_sheet,
}
import ./support/helpers {
  aside, flat, floating_reader, folded, has_sheet, hinged, listed, reader, rects, straddling_reader,
  tablet, three_visits, two_visits, upright, widths,
}
import ./support/worlds { World, layout_of, sized_worlds }

test "a remembered width follows the app from screen to screen" {
  sizes = Sizes { list_width: 500 }
  phone = Screen { width: 411, height: 891 }
  expect rects(upright, reader, two_visits, sizes) == ["416x1280 at (0, 0)", "360x1280 at (440, 0)"]
  expect rects(phone, reader, two_visits, sizes) == ["411x891 at (0, 0)"]
  expect dividers(phone, reader, two_visits, sizes) == []
  expect rects(hinged, reader, two_visits, sizes) == ["540x720 at (0, 0)", "540x720 at (574, 0)"]
  expect dividers(hinged, reader, two_visits, sizes) == []
  expect widths(tablet, reader, two_visits, sizes) == [500, 756]
}

test "the supporting pane gives way first, and then the list" {
  sizes = Sizes { list_width: 600, supporting_width: 500 }
  expect widths(flat(1920), reader, three_visits, sizes) == [600, 772, 500]
  expect widths(flat(1400), reader, three_visits, sizes) == [600, 360, 392]
  expect widths(flat(1200), reader, three_visits, sizes) == [512, 360, 280]
}

test "a divider with no remembered size doesn't give way" {
  expect widths(tablet, reader, three_visits, Sizes { list_width: 600 }) == [552, 360, 320]
  expect widths(tablet, reader, three_visits, Sizes { supporting_width: 600 }) == [320, 360, 552]
}

test "a size below the minimum counts as the minimum" {
  sizes = Sizes { list_width: 0, supporting_width: 0 }
  expect widths(tablet, reader, three_visits, sizes) == [280, 672, 280]
}

test "a width and a height are remembered separately" {
  sizes = Sizes { supporting_height: 377, list_height: 250 }
  expect rects(folded, reader, three_visits, sizes)[1..]
    == ["421x300 at (420, 0)", "421x377 at (420, 324)"]
  expect widths(tablet, reader, three_visits, sizes) == [320, 592, 320]
}

test "a remembered size doesn't count what a hinge hides" {
  app = App { ..reader, list: Needs { min_width: 600, may_straddle: true } }
  expect widths(hinged, app, two_visits, Sizes { list_width: 650 }) == [684, 406]
  expect widths(hinged, straddling_reader, three_visits, Sizes { list_width: 550 })
    == [352, 394, 320]
}

test "a pane that's only in line with a divider stays, and the divider keeps its name" {
  screen = Screen { width: 1000, height: 700, hinges: [Hinge.horizontal(400)] }
  app = App {
    list: Needs { min_width: 300, preferred_width: 700 },
    detail: Needs { min_width: 500, preferred_width: 700 },
    supporting: Needs { min_width: 300, min_height: 350, preferred_width: 300 },
  }

  expect rects(screen, app, three_visits)
    == ["700x400 at (0, 0)", "700x300 at (0, 400)", "300x400 at (700, 0)"]
  sizes = Sizes { supporting_width: 600 }
  expect rects(screen, app, three_visits, sizes)
    == ["400x400 at (0, 0)", "700x300 at (0, 400)", "600x400 at (400, 0)"]
  expect dividers(screen, app, three_visits, sizes).map(each => each.pane) == [:supporting]
}

test "panes under a sheet take their sizes, and the sheet ignores them" {
  sizes = Sizes { list_width: 400, supporting_width: 500, supporting_height: 500 }
  expect rects(upright, floating_reader, three_visits, sizes)
    == ["400x1280 at (0, 0)", "376x1280 at (424, 0)", "320x240 at (240, 1040)"]
  expect dividers(upright, floating_reader, three_visits, sizes) == []

  back = preview_back(upright, floating_reader, three_visits, sizes) else panic("the sheet closes")
  expect back.history_size == 2 and back.changes == [:disappears(:supporting)]
  expect back.layout == arrange(upright, floating_reader, two_visits, sizes)
  expect back.layout.list?.rect.width() == 400
}

// The sheet covers the lower 640 of the screen, and the detail pane is stacked below the list.
fn covering(list_height: Int) -> App {
  App {
    list: Needs { min_width: 600, preferred_height: list_height, when_crowded: :stack },
    detail: Needs { min_width: 600 },
    supporting: Needs {
      ..aside,
      preferred_width: none,
      preferred_height: 640,
      when_crowded: :float,
    },
  }
}

test "whether a sheet covers a pane completely is judged after the sizes apply" {
  expect arrange(upright, covering(639), three_visits).detail is not none
  expect arrange(upright, covering(639), three_visits, Sizes { list_height: 640 }).detail is none
  expect arrange(upright, covering(640), three_visits).detail is none
  expect arrange(upright, covering(640), three_visits, Sizes { list_height: 639 }).detail
    is not none
}

test "going back compares the layouts that the sizes give" {
  // With no size remembered, the list is wider while the supporting pane is away.
  app = App { ..reader, list: Needs { min_width: 280 } }
  history = two_visits + [Visit { pane: :supporting }]
  expect preview_back(tablet, app, history)?.changes
    == [:moves(:list), :moves(:detail), :disappears(:supporting)]
  expect preview_back(tablet, app, history, Sizes { list_width: 300 })?.changes
    == [:moves(:detail), :disappears(:supporting)]
}

test "in a stack of three, the supporting pane's height gives way first" {
  screen = Screen { width: 400, height: 1000 }
  app = App {
    list: Needs { min_width: 280, min_height: 200, preferred_height: 240, when_crowded: :stack },
    detail: reader.detail,
    supporting: Needs {
      min_width: 280,
      min_height: 160,
      preferred_height: 200,
      when_crowded: :stack,
    },
    gap: 24,
  }

  expect rects(screen, app, three_visits)
    == ["400x240 at (0, 0)", "400x512 at (0, 264)", "400x200 at (0, 800)"]
  expect listed(screen, app, three_visits) == [
    "list horizontal 400x24 at (0, 240), 200 to 472",
    "supporting horizontal 400x24 at (0, 776), 544 to 816",
  ]

  expect rects(screen, app, three_visits, Sizes { list_height: 450, supporting_height: 300 })
    == ["400x450 at (0, 0)", "400x280 at (0, 474)", "400x222 at (0, 778)"]
}

test "the sizes move the dividers as near as they can go, and change nothing else" {
  var resized = 0, buried_or_bared = 0
  for world in sized_worlds() {
    layout = layout_of(world)
    chosen = layout_of(World { ..world, sizes: Sizes {} })
    if layout != chosen { resized += 1 }
    if not has_sheet(chosen) {
      expect layout == expected_resizing(world, chosen)
      continue
    }

    current = current_member(world).pane
    expect layout.get(current) == chosen.get(current)
    behind = without_sheet(world, expected_members(world).0)
    expect_only_covered_are_dropped(expected_resizing(world, behind), layout, current)
    if layout.shown().size != chosen.shown().size { buried_or_bared += 1 }
  }

  expect resized >= 1000 and buried_or_bared >= 1
}
