// The standard for a sign-off: of `run_length` estimates in a row, `pass_mark` have to be close.
pub const run_length = 10
pub const pass_mark = 8
