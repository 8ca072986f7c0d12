// Watches an experiment's running arm counts, and stops assignment if its traffic split is broken.

pub module

must only panic explicitly

import ./plan

pub type Arm = plan.Arm
pub type Plan = plan.Plan
pub type PlanError = plan.PlanError
