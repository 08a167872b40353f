// Lists the roots and gifts that a statement has lines for, and puts their amounts beside them.
part of tenantheap

// This has to come after the sweep, so that only live slots are left and lapsed gifts have gone,
// and before anyone is stopped.
fn TenantHeap.statements_for(
  self,
  tenants: [Tenant],
  bills: Map<Tenant, Bill>,
  keeper_counts: KeeperCounts,
) -> Map<Tenant, Statement> {
  claim every tenant: Tenant { result.has(tenant) == tenants.has(tenant) }
  claim every tenant, statement in result {
    bills.get(tenant) is some(bill) and statement.adds_up_to(bill) and statement.is_largest_first()
  }

  claim every tenant, statement in result {
    every source: Source { statement.names(source) == @is_source_of(tenant, source) }
  }

  var statements = Map<Tenant, Statement>()
  if tenants.is_empty() { return statements }
  sources = @sources_of(tenants)
  found = Census.new(keeper_counts, @collector.summaries, @collector.marks.labels)
  amounts = itemizing.itemize(@store, found, @requests_for(sources, bills))
  for number in 0..sources.size {
    statements[sources.key_at(number)] = statement_of(sources.value_at(number), amounts[number])
  }

  statements
}

fn TenantHeap.sources_of(self, tenants: [Tenant]) -> Map<Tenant, List<Source>> {
  var sources = Map<Tenant, List<Source>>()
  for tenant in tenants {
    sources[tenant] = root_sources(tenant, @accounts[tenant].roots)
  }

  for index in @gifts.in_use {
    entry = @gifts.entries[index]
    if entry.stage is :revoked { continue }
    edit own = sources.get(Tenant { id: entry.giver }) else continue
    own.push(:gift(@gift_at(index)))
  }

  sources
}

fn root_sources(tenant: Tenant, roots: Roots) -> List<Source> {
  roots.entries.map(entry => Source.root(Root {
    tenant,
    is_gift: false,
    place: entry.place,
    id: entry.id,
  }))
}

// A root's line starts at its object. A gift's starts at its offer, and at every live reference
// that's part of it, whoever has that.
fn TenantHeap.requests_for(
  self,
  sources: Map<Tenant, List<Source>>,
  bills: Map<Tenant, Bill>,
) -> List<Request> {
  var requests = List<Request>(), gift_lines = List<GiftLine?>.filled(@gifts.in_use.size, none)
  for tenant, own in sources {
    var starts = List<Arrival>()
    for line, source in own {
      match source {
        :root(root) => {
          object = @read_root(root) catch _ { panic("the root was just listed") }
          starts.push(Arrival { line: u32(line), node: object.index })
        }
        :gift(gift) => gift_lines[@gifts.numbers[gift.index]] = GiftLine {
          request: u32(requests.size),
          line: u32(line),
        }
      }
    }

    requests.push(Request { line_count: u32(own.size), starts, total: bills[tenant].total() })
  }

  for slot in gift_roots_in(@gifts, @accounts) + @store.gift_slots.values() {
    found = gift_lines[@gifts.numbers[slot.gift]] else continue
    requests[found.request].starts.push(Arrival { line: found.line, node: slot.target })
  }

  requests
}

type GiftLine { request: u32, line: u32 }

// There's an amount for each source, and then the overlap.
fn statement_of(sources: [Source], amounts: [Int]) -> Statement {
  var lines = List.filled_by(sources.size, at => Line { source: sources[at], bytes: amounts[at] })
  lines.sort_by_int(line => -line.bytes)
  Statement { lines, overlap_bytes: amounts[sources.size] }
}
