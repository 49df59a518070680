// Why no plan can meet a request, though the family's records are consistent.
import ./history { Target }

pub type Refusal = no_restart_point(Target) | budget_too_small(needed: Int) | too_many_bytes
