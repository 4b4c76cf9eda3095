// A program that uses the package. It audits a shop's trace, in which a window blocks while it's
// drawn, a receipt is mailed from a transaction, and a request is never left.

import auditor

const policy_file: [u8] = embed "policy.json"
const trace_file: [u8] = embed "trace.jsonl"

fn main() -> u8 {
  report = auditor.audit(auditor.read_policy(policy_file), auditor.read_trace(trace_file))
  Console.print("{report}")
  if report.is_clean() { 0 } else { 1 }
}
