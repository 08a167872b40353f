// Decides who's warned, who's stopped and who gets a statement, once the bills are known.
part of tenantheap

type Verdicts {
  warnings: Map<Tenant, Warning> = Map(),
  stopped: List<Tenant> = [],
  owed_statements: List<Tenant> = [],
}

spec fn Verdicts.mention(self, tenant: Tenant) -> Bool {
  @warnings.has(tenant) or @stopped.has(tenant) or @owed_statements.has(tenant)
}

spec fn Verdicts.are_right_for(self, tenant: Tenant, account: Account, bill: Bill) -> Bool {
  @stopped.has(tenant) == account.is_stopped_by(bill)
    and account.is_right_warning(bill, @warnings.get(tenant))
    and (@warnings.get(tenant)?.inherited_bytes else 0) == 0
    and @owed_statements.has(tenant) == (account.wants_statement or @warnings.has(tenant))
}

// Brings each tenant's run of warnings up to date, and clears the requests for statements. It
// doesn't stop anyone yet.
fn judge(edit accounts: Map<Tenant, Account>, bills: Map<Tenant, Bill>) -> Verdicts {
  claim every tenant: Tenant { accounts.has(tenant) == (old accounts).has(tenant) }
  claim every tenant: Tenant { accounts.has(tenant) or not result.mention(tenant) }
  claim every tenant, account in old accounts {
    bills.get(tenant) is some(bill)
      and result.are_right_for(tenant, account, bill)
      and accounts.get(tenant) is some(now)
      and now.is_carried_on_from(account, bill)
  }

  var verdicts = Verdicts {}
  for number in 0..accounts.size {
    invariant accounts.size == (old accounts).size
    invariant every tenant: Tenant {
      if verdicts.mention(tenant) { (old accounts).position(tenant) is some(n) and n < number }
    }

    invariant every n in 0..accounts.size {
      accounts.key_at(n) == (old accounts).key_at(n)
        and (n < number or identical(accounts.value_at(n), (old accounts).value_at(n)))
    }

    invariant every n in 0..number {
      bills.get(accounts.key_at(n)) is some(bill)
        and verdicts.are_right_for(accounts.key_at(n), (old accounts).value_at(n), bill)
        and accounts.value_at(n).is_carried_on_from((old accounts).value_at(n), bill)
    }

    tenant = accounts.key_at(number)
    verdicts.add(tenant, edit accounts.value_at(number), bills[tenant])
  }

  verdicts
}

inline fn Verdicts.add(edit self, tenant: Tenant, edit account: Account, bill: Bill) {
  proved require not @mention(tenant)
  claim @are_right_for(tenant, old account, bill) and account.is_carried_on_from(old account, bill)
  claim every other: Tenant {
    other == tenant
      or (@stopped.has(other) == (old @stopped).has(other)
        and @warnings.get(other) == (old @warnings).get(other)
        and @owed_statements.has(other) == (old @owed_statements).has(other))
  }

  var is_owed_statement = replace(edit account.wants_statement, false)
  bytes_over = bill.total() - account.quota
  if bytes_over <= 0 {
    account.warnings_in_a_row = 0
  } else if bytes_over <= account.margin and account.warnings_in_a_row < account.grace {
    account.warnings_in_a_row += 1
    warnings_left = account.grace - account.warnings_in_a_row
    @warnings[tenant] = Warning { bytes_over, warnings_left }
    is_owed_statement = true
  } else {
    @stopped.push(tenant)
  }

  if is_owed_statement { @owed_statements.push(tenant) }
}

// The warnings, with their inherited bytes. The accounts still have to include the stopped
// tenants'.
fn Verdicts.full_warnings(
  self,
  accounts: Map<Tenant, Account>,
  take commons: Commons,
) -> Map<Tenant, Warning> {
  claim every tenant: Tenant {
    result.get(tenant)?.bytes_over == @warnings.get(tenant)?.bytes_over
      and result.get(tenant)?.warnings_left == @warnings.get(tenant)?.warnings_left
  }

  claim if @stopped.is_empty() { identical(result, @warnings) }

  var warnings = copy @warnings
  if @stopped.is_empty() or warnings.is_empty() { return warnings }
  var fates = List.filled(accounts.size, Fate.within_quota)
  for tenant in @stopped { fates[number_of(tenant, accounts)] = :stopped }
  for tenant, _ in warnings { fates[number_of(tenant, accounts)] = :warned }
  inherited = commons.inherited_bytes(fates)
  for tenant, edit warning in warnings {
    warning.inherited_bytes = inherited[number_of(tenant, accounts)]
  }

  warnings
}

// The collector knows a tenant by this number.
fn number_of(tenant: Tenant, accounts: Map<Tenant, Account>) -> Size {
  accounts.position(tenant) else panic("it was just billed")
}

fn stop(edit accounts: Map<Tenant, Account>, stopped: [Tenant]) {
  claim every tenant: Tenant {
    if stopped.has(tenant) {
      not accounts.has(tenant)
    } else {
      identical(accounts.get(tenant), (old accounts).get(tenant))
    }
  }

  for tenant in stopped { accounts.swap_remove(tenant) }
}
