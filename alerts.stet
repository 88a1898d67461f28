// Turns a noisy stream of firing and clearing reports into the notifications that people should
// receive. It reads no clock and sends nothing: the caller passes the time and delivers the result.

pub module

import ./src/labels

pub type Label = labels.Label
pub type Labels = labels.Labels
pub type ConflictingLabel = labels.ConflictingLabel
pub type Matcher = labels.Matcher
pub type Condition = labels.Condition
