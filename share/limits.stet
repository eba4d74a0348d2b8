// The count tries every set of candidates, so each one more doubles its work.
pub const max_candidates = 20
