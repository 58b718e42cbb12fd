// For other modules' tests, which can't make a State themselves.
pub fn empty_state() -> State { State {} }
