// Decides who's warned, who's stopped and who gets a statement, once the bills are known. The bills
// and the verdicts are in the same order as the accounts.
part of tenantheap

fn Account.bytes_over(self, bill: Bill) -> Int { bill.total() - @quota }

fn Account.verdict_on(self, bill: Bill) -> Verdict {
  if @bytes_over(bill) <= 0 { return :within_quota }
  if @bytes_over(bill) <= @margin and @warnings_in_a_row < @grace { :warned } else { :stopped }
}

fn judge(accounts: Map<Tenant, Account>, bills: Map<Tenant, Bill>) -> List<Verdict> {
  require bills.size == accounts.size
  claim result.size == accounts.size
  claim every number, verdict in result {
    accounts.value_at(number).is_right_verdict(bills.value_at(number), verdict)
  }

  List.filled_by(accounts.size, n => accounts.value_at(n).verdict_on(bills.value_at(n)))
}

// This has to come before the verdicts are recorded.
fn warnings_for(
  accounts: Map<Tenant, Account>,
  bills: Map<Tenant, Bill>,
  verdicts: [Verdict],
  commons: Commons,
) -> Map<Tenant, Warning> {
  require bills.size == accounts.size == verdicts.size
  claim every tenant: Tenant {
    result.has(tenant) == (accounts.position(tenant) is some(n) and verdicts[n] is :warned)
  }

  claim every tenant, warning in result {
    accounts.position(tenant) is some(n)
      and accounts.value_at(n).has_right_amounts(bills.value_at(n), warning)
      and (warning.inherited_bytes == 0 or verdicts.has(:stopped))
  }

  inherited = inherited_bytes(commons, verdicts)
  var warnings = Map<Tenant, Warning>()
  for number, verdict in verdicts {
    invariant every tenant: Tenant {
      warnings.has(tenant)
        == (accounts.position(tenant) is some(n) and n < number and verdicts[n] is :warned)
    }

    if verdict is not :warned { continue }
    account = accounts.value_at(number)
    warnings[accounts.key_at(number)] = Warning {
      bytes_over: account.bytes_over(bills.value_at(number)),
      inherited_bytes: inherited[number],
      warnings_left: account.grace - account.warnings_in_a_row - 1,
    }
  }

  warnings
}

// This also has to come before the verdicts are recorded.
fn owed_statements(accounts: Map<Tenant, Account>, verdicts: [Verdict]) -> List<Tenant> {
  require verdicts.size == accounts.size
  claim every tenant: Tenant {
    result.has(tenant)
      == (accounts.position(tenant) is some(n)
        and (verdicts[n] is :warned or accounts.value_at(n).wants_statement))
  }

  tenants_where(accounts, n => verdicts[n] is :warned or accounts.value_at(n).wants_statement)
}

fn tenants_to_stop(accounts: Map<Tenant, Account>, verdicts: [Verdict]) -> List<Tenant> {
  require verdicts.size == accounts.size
  claim every tenant: Tenant {
    result.has(tenant) == (accounts.position(tenant) is some(n) and verdicts[n] is :stopped)
  }

  claim every number, verdict in verdicts {
    if verdict is :stopped { result.has(accounts.key_at(number)) }
  }

  tenants_where(accounts, n => verdicts[n] is :stopped)
}

inline fn tenants_where(
  accounts: Map<Tenant, Account>,
  is_chosen: fn(Size) -> Bool,
) -> List<Tenant> {
  var tenants = List<Tenant>()
  for number in 0..accounts.size {
    if is_chosen(number) { tenants.push(accounts.key_at(number)) }
  }

  tenants
}

// Brings each tenant's run of warnings up to date, and clears the requests for statements. It
// doesn't stop anyone yet.
fn record_verdicts(edit accounts: Map<Tenant, Account>, verdicts: [Verdict]) {
  require verdicts.size == accounts.size
  claim every tenant: Tenant { accounts.has(tenant) == (old accounts).has(tenant) }
  claim every tenant, account in old accounts {
    (old accounts).position(tenant) is some(n)
      and accounts.get(tenant) is some(now)
      and now.is_updated_from(account, verdicts[n])
  }

  for number, verdict in verdicts {
    invariant every n in 0..accounts.size {
      accounts.key_at(n) == (old accounts).key_at(n)
        and if n < number {
          accounts.value_at(n).is_updated_from((old accounts).value_at(n), verdicts[n])
        } else {
          identical(accounts.value_at(n), (old accounts).value_at(n))
        }
    }

    edit account = accounts.value_at(number)
    account.wants_statement = false
    account.warnings_in_a_row = if verdict is :warned { account.warnings_in_a_row + 1 } else { 0 }
  }
}

spec fn Account.is_updated_from(self, before: Account, verdict: Verdict) -> Bool {
  identical(self, Account {
    ..before,
    warnings_in_a_row: @warnings_in_a_row,
    wants_statement: false,
  }) and @warnings_in_a_row == if verdict is :warned { before.warnings_in_a_row + 1 } else { 0 }
}

fn stop(edit accounts: Map<Tenant, Account>, stopped: [Tenant]) {
  claim every tenant: Tenant {
    if stopped.has(tenant) {
      not accounts.has(tenant)
    } else {
      identical(accounts.get(tenant), (old accounts).get(tenant))
    }
  }

  for tenant in stopped { accounts.swap_remove(tenant) }
}
