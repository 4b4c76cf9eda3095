// Checks traces for operations that were performed in the wrong context, such as blocking while
// drawing, or sending mail inside a transaction that may be retried.

pub module

import ./src/policies

pub type Policy = policies.Policy
pub type Context = policies.Context
pub type PolicyError = policies.PolicyError
