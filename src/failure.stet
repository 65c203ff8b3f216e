// The ways that a run can fail. Each one holds the message for the user, and has its own exit code.
pub type Failure = bad_input(Text) | write_failed(Text) | plan_refused(Text)
