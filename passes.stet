// Finds the periods when several smooth conditions hold together.

pub module

import ./spans

pub type Cause = spans.Cause

pub type Time = spans.Time

pub type Span = spans.Span
