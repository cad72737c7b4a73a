// Staff have to confirm a warning before they withdraw a client from an ended trial.

pub const ended_warning = "Their result won't count. This trial has been ended, so their place can't be filled and it will have no verdict."

// The code of the refusal that they get if they haven't, on which the page asks them again.
pub const needs_warning = "needs_warning"
