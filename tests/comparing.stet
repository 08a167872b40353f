// Collects both the heap and the plain version, and compares all that they answer.
part of world

// `asked` has the tenants whose statements have been requested since the last collection.
pub fn World.collect_and_compare(edit self, asked: [Int]) {
  bytes_before = @model.allocated_bytes()
  report = @heap.collect()
  bills = @model.collect()
  check(report.live_bytes == @model.allocated_bytes(), "{report.live_bytes} bytes are live")
  check(report.freed_bytes == bytes_before - report.live_bytes, "{report.freed_bytes} were freed")
  @compare_bills(report, bills)
  @compare_statements(report, asked)
  @compare_verdicts(report)
  check(report.reclaimed_bytes == @model.reclaim(), "{report.reclaimed_bytes} bytes were reclaimed")
  check(@heap.allocated_bytes() == @model.allocated_bytes(), "the allocated bytes")
  @compare_handles()
  @compare_slots()
  if not report.stopped.is_empty() { @check_survivors_unharmed() }
}

fn World.compare_bills(self, report: Report, expected: [model.Bill]) {
  bills = report.bills.values()
  check(bills.sum(bill => bill.total()) == report.live_bytes, "the bills' total")
  check(bills.sum(bill => bill.share_bytes) == report.shared_bytes, "the shares' total")
  check(bills.size == @model.tenants.count(tenant => tenant.is_running), "who gets a bill")
  for number, tenant in @model.tenants {
    if not tenant.is_running { continue }
    bill = report.bills[@tenants[number]]
    if bill.private_bytes != expected[number].private_bytes
        or bill.gift_bytes != expected[number].gift_bytes
        or not is_within_a_byte(bill.share_bytes, expected[number].exact_share) {
      fail Fault { what: "tenant {number} was billed {bill}, and not {expected[number]}" }
    }
  }
}

fn World.compare_statements(self, report: Report, take owed: List<Int>) {
  for number, tenant in @tenants {
    if report.warnings.has(tenant) { owed.push_unique(number) }
  }

  check(report.statements.size == owed.size, "who gets a statement")
  for number, expected in @model.statements(owed) {
    statement = report.statements[@tenants[number]]
    amounts = statement.lines.map(line => line.bytes)
    total = report.bills[@tenants[number]].total()
    check(amounts.sum() + statement.overlap_bytes == total, "the total of statement {number}")
    check(amounts.reversed().is_sorted(), "the order of statement {number}")
    check(@statement_agrees(statement, expected), "statement {number}")
  }
}

fn World.statement_agrees(self, statement: Statement, expected: model.Statement) -> Bool {
  amounts = Map.of(statement.lines, line => (line.source, line.bytes))
  for line, exact in expected.exact_lines {
    bytes = amounts.get(@source_of(line)) else return false
    if not is_within_a_byte(bytes, exact) { return false }
  }

  statement.lines.size == expected.exact_lines.size
    and is_within_a_byte(statement.overlap_bytes, expected.exact_overlap)
}

fn World.source_of(self, line: model.Line) -> Source {
  match line {
    :root(number) => :root(@roots[number])
    :gift(number) => :gift(@gifts[number])
  }
}

// This also warns and stops the plain version's tenants.
fn World.compare_verdicts(edit self, report: Report) {
  var stopped = 0
  for number, edit expected in @model.tenants {
    if not expected.is_running { continue }
    tenant = @tenants[number]
    warning = report.warnings.get(tenant).map(given => (given.bytes_over, given.warnings_left))
    check(warning == expected.judge(report.bills[tenant].total()), "tenant {number}'s warning")
    check(report.stopped.has(tenant) != expected.is_running, "whether tenant {number} was stopped")
    check(@heap.is_running(tenant) == expected.is_running, "whether tenant {number} is running")
    stopped += Int(not expected.is_running)
  }

  check(report.stopped.size == stopped, "{report.stopped.size} tenants were stopped")
  for number, tenant in @tenants {
    inherited = report.warnings.get(tenant)?.inherited_bytes else continue
    exact = @model.exact_inherited(number)
    check(
      is_within_a_byte(inherited, exact),
      "tenant {number} inherits {inherited}, and not {exact}",
    )
  }
}

// Every handle that was ever given out still finds its own object, or else finds nothing.
pub fn World.compare_handles(self) {
  for known in @known {
    if not @handle_agrees(known) { fail Fault { what: "the Ref for {known.link}" } }
  }

  for number, gift in @gifts {
    check(
      @heap.is_in_force(gift) == @model.is_in_force(number),
      "whether gift {number} is in force",
    )
  }
}

fn World.handle_agrees(self, known: Known) -> Bool {
  if not @model.is_valid(known.link) { return not @heap.is_valid(known.ref) }
  object = @model.objects[known.link.object]
  @heap.is_valid(known.ref)
    and @heap.size_of(known.ref) == object.bytes
    and @heap.slot_count(known.ref) == object.slots.size
}

fn World.compare_slots(self) {
  for number, object in @model.objects {
    if object.is_freed { continue }
    for slot, link in object.slots {
      if not @slot_agrees(@objects[number], slot, link) {
        fail Fault { what: "slot {slot} of object {number}" }
      }
    }
  }
}

fn World.slot_agrees(self, object: Ref, slot: Int, expected: Link?) -> Bool {
  found = @heap.get(object, slot) catch _ {
    return expected is some(link) and not @model.is_valid(link)
  }

  link = expected else return found is none
  found is some(ref) and @model.is_valid(link) and @ref_agrees(ref, link)
}

fn World.ref_agrees(self, ref: Ref, link: Link) -> Bool {
  @heap.size_of(ref) == @model.objects[link.object].bytes
    and ref.is_gift() == (link.gift is not none)
    and (ref == @objects[link.object]) == (link.gift is none)
}

// The stopped tenants' gifts are cleared away by the next collection, so this looks at a copy after
// that. Its quotas are lifted, since a survivor that it stopped would lose its own objects.
fn World.check_survivors_unharmed(self) {
  var later = copy @heap
  for tenant in @tenants {
    later.set_quota(tenant, ample) catch :tenant_gone {}
  }

  _ = later.collect()
  for tenant in 0..@tenants.size {
    is_unharmed = @model.held_by(tenant).all(object => later.is_valid(@objects[object]))
    check(is_unharmed, "tenant {tenant} lost an object")
  }
}
