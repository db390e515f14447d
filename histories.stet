// Draws complete histories of a system that jumps between states, which are consistent with
// occasional and possibly vague observations.

pub module

import ./history
import ./model

pub type Model = model.Model
pub type ModelError = model.ModelError
pub type Rate = model.Rate

pub type History = history.History
pub type Stay = history.Stay
pub type UnknownState = history.UnknownState
