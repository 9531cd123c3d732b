# Notes

## Open questions
- **Does a sheet make the pane under it too small?** We say no: a companion's minimum is about the
  rectangle that it's laid out in, and a sheet may cover part of that. An app that disagrees can
  leave `:float` out.
- **Does a new item in the same rectangle look different?** We say yes. Going back from one message
  to the one before is a step, and so is going back from a message to an empty detail pane. Which
  pane is current doesn't show, so a step that changes only that is skipped.
- **What if hinges and insets leave no screen at all?** The current pane can't be visible then, so
  the call fails, and doesn't return an empty rectangle.

## Rules that must always hold
1. The pane that I'm in is always visible, and nothing covers it.
2. A pane that forbids it never lies across a hinge or a fold, or under one.
3. No other pane is shown smaller than its minimum size.
4. Panes stay on the screen, and only a sheet lies over another pane.
5. Going back always changes what I see, and never skips a step that would have.
6. What I'm told that going back will change is just what it changes.
