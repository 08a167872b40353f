import tenantheap { Report, Tenant, TenantHeap }

// Answers a warning as README.md's example does. Returns how many lines it dropped, or none if even
// all of them didn't cover what the warning asked for.
pub fn answer_warning(edit heap: TenantHeap, report: Report, tenant: Tenant) -> Int? {
  warning = report.warnings[tenant]
  var to_save = warning.bytes_over + warning.inherited_bytes, dropped = 0
  for line in report.statements[tenant].lines {
    if to_save <= 0 { break }
    match line.source {
      :root(root) => heap.release(root)
      :gift(gift) => heap.revoke(gift)
    }

    to_save -= line.bytes
    dropped += 1
  }

  if to_save <= 0 { dropped } else { none }
}
