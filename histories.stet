// Draws complete histories of a system that jumps between states, which are consistent with
// occasional and possibly vague observations, of moments or of stretches of time.
//
// MAP.md says how the modules fit together.

pub module

import ./history
import ./model
import ./observation
import ./posterior
import ./ranges
import ./sample

pub type Model = model.Model
pub type ModelError = model.ModelError
pub type Rate = model.Rate

pub type Observation = observation.Observation
pub type Evidence = observation.Evidence
pub type EvidenceError = observation.EvidenceError

pub type Posterior = posterior.Posterior

pub type History = history.History
pub type Stay = history.Stay
pub type UnknownState = history.UnknownState

pub type Sample = sample.Sample
pub type Revision = sample.Revision
pub type HistoryCount = sample.HistoryCount

pub type Percent = ranges.Percent
pub type StateRanges = ranges.StateRanges
pub type Range<T> = ranges.Range<T>
