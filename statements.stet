// Lists the roots and gifts that a statement has lines for, and puts their amounts beside them.
part of tenantheap

// This has to come after the sweep, so that only live slots are left and lapsed gifts have gone,
// and before anyone is stopped.
fn TenantHeap.statements_for(
  self,
  tenants: [Tenant],
  bills: Map<Tenant, Bill>,
  take commons: Commons,
) -> Map<Tenant, Statement> {
  claim every tenant: Tenant { result.has(tenant) == tenants.has(tenant) }
  claim every tenant, statement in result {
    bills.get(tenant) is some(bill) and statement.adds_up_to(bill) and statement.is_largest_first()
  }

  claim every tenant, statement in result {
    every source: Source { statement.names(source) == @is_source_of(tenant, source) }
  }

  var statements = Map<Tenant, Statement>()
  if tenants.is_empty() { return statements }
  sources = @sources_of(tenants)
  found = Census.new(commons, @collector.summaries, @collector.marks.labels)
  amounts = itemizing.itemize(@store, found, @requests_for(sources, bills))
  for number in 0..sources.size {
    invariant every tenant: Tenant {
      statements.has(tenant) == (sources.position(tenant) is some(n) and n < number)
    }

    statements[sources.key_at(number)] = statement_of(sources.value_at(number), amounts[number])
  }

  statements
}

fn TenantHeap.sources_of(self, tenants: [Tenant]) -> Map<Tenant, List<Source>> {
  claim every tenant: Tenant { result.has(tenant) == tenants.has(tenant) }
  claim every tenant, own in result {
    every source: Source { own.has(source) == @is_source_of(tenant, source) }
  }

  var sources = Map<Tenant, List<Source>>()
  for at, tenant in tenants {
    invariant every other: Tenant { sources.has(other) == tenants[..at].has(other) }
    invariant every other in tenants[..at] { @is_running(other) }
    invariant every other, own in sources {
      every source: Source {
        own.has(source) == (source is :root(_) and @is_source_of(other, source))
      }
    }

    sources[tenant] = root_sources(tenant, @accounts[tenant].roots)
  }

  for number, index in @gifts.in_use {
    invariant every tenant: Tenant { sources.has(tenant) == tenants.has(tenant) }
    invariant every tenant, listed in sources {
      every source: Source {
        listed.has(source)
          == (@is_source_of(tenant, source)
            and if source is :gift(gift) { @gifts.numbers[gift.index] < number } else { true })
      }
    }

    entry = @gifts.entries[index]
    if entry.stage is :revoked { continue }
    edit own = sources.get(Tenant { id: entry.giver }) else continue
    own.push(:gift(@gift_at(index)))
  }

  sources
}

fn root_sources(tenant: Tenant, roots: Roots) -> List<Source> {
  claim every source: Source {
    result.has(source)
      == (source is :root(root)
        and root.tenant == tenant
        and not root.is_gift
        and roots.get(root.place, root.id) is not none)
  }

  roots.entries.map(entry => Source.root(Root {
    tenant,
    is_gift: false,
    place: entry.place,
    id: entry.id,
  }))
}

// A root's line starts at its object. A gift's starts at its offer, and at every live reference
// that's part of it, whoever has that.
fn TenantHeap.requests_for(
  self,
  sources: Map<Tenant, List<Source>>,
  bills: Map<Tenant, Bill>,
) -> List<Request> {
  claim result.size == sources.size
  claim every number, request in result {
    bills.get(sources.key_at(number)) is some(bill) and request.total == amount_due(bill)
  }

  var requests = List<Request>(), gift_lines = List<GiftLine?>.filled(@gifts.in_use.size, none)
  for number in 0..sources.size {
    own = sources.value_at(number)
    var starts = List<Arrival>()
    for line, source in own {
      match source {
        :root(root) => {
          object = @read_root(root) catch _ { panic("the root was just listed") }
          starts.push(Arrival { line: u32(line), node: object.index })
        }
        :gift(gift) => gift_lines[@gifts.numbers[gift.index]] = GiftLine {
          request: u32(number),
          line: u32(line),
        }
      }
    }

    total = bills[sources.key_at(number)].total()
    requests.push(Request { line_count: u32(own.size), starts, total })
  }

  for slot in gift_roots_in(@gifts, @accounts) + @store.gift_slots.values() {
    found = gift_lines[@gifts.numbers[slot.gift]] else continue
    requests[found.request].starts.push(Arrival { line: found.line, node: slot.target })
  }

  requests
}

type GiftLine { request: u32, line: u32 }

// There's an amount for each source, and then the overlap.
fn statement_of(sources: [Source], amounts: [Int]) -> Statement {
  require amounts.size == sources.size + 1
  claim result.lines.sum(line => line.bytes) + result.overlap_bytes == amounts.sum()
  claim result.is_largest_first()
  claim every source: Source { result.names(source) == sources.has(source) }

  var lines = List.filled_by(sources.size, at => Line { source: sources[at], bytes: amounts[at] })
  lines.sort_with((a, b) => a.bytes > b.bytes)
  Statement { lines, overlap_bytes: amounts[sources.size] }
}
