// Chooses which of an app's list, detail and supporting panes to show, and where, on a screen that
// hinges or folds may divide.

pub module

import ./core/geometry
import ./core/screen as screens

pub type Length = geometry.Length
pub type Position = geometry.Position
pub type Rect = geometry.Rect

pub type Screen = screens.Screen
pub type Hinge = screens.Hinge
pub type Orientation = screens.Orientation
pub type Insets = screens.Insets
