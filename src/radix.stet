// A size of stage that a transform has code for. The range is in the type, so that no caller has to
// prove that dividing by one is safe.
pub type Radix = u64 where 2 <= it <= 32
