// The ways that a run can fail. Each one holds the message for the user.
pub type Failure = bad_plan(Text) | bad_file(Text) | unwritable(Text)
