// Decides who's warned, who's stopped and who gets a statement, once the bills are known.
part of tenantheap

type Verdicts {
  warnings: Map<Tenant, Warning> = Map(),
  stopped: List<Tenant> = [],
  owed_statements: List<Tenant> = [],
}

// Brings each tenant's run of warnings up to date, and clears the requests for statements. It
// doesn't stop anyone yet.
fn judge(edit accounts: Map<Tenant, Account>, bills: Map<Tenant, Bill>) -> Verdicts {
  claim every tenant: Tenant { accounts.has(tenant) == (old accounts).has(tenant) }
  claim every tenant in result.stopped { (old accounts).has(tenant) }
  claim every tenant in result.owed_statements { (old accounts).has(tenant) }
  claim every tenant, _ in result.warnings { (old accounts).has(tenant) }
  claim every tenant, account in old accounts {
    bills.get(tenant) is some(bill)
      and accounts.get(tenant) is some(now)
      and result.stopped.has(tenant) == account.is_stopped_by(bill)
      and account.is_right_warning(bill, result.warnings.get(tenant))
      and result.owed_statements.has(tenant)
        == (account.wants_statement or result.warnings.has(tenant))
      and now.is_carried_on_from(account, bill)
  }

  var verdicts = Verdicts {}
  for tenant, edit account in accounts {
    var is_owed_statement = replace(edit account.wants_statement, false)
    bytes_over = bills[tenant].total() - account.quota
    if bytes_over <= 0 {
      account.warnings_in_a_row = 0
    } else if bytes_over <= account.margin and account.warnings_in_a_row < account.grace {
      account.warnings_in_a_row += 1
      warnings_left = account.grace - account.warnings_in_a_row
      verdicts.warnings[tenant] = Warning { bytes_over, warnings_left }
      is_owed_statement = true
    } else {
      verdicts.stopped.push(tenant)
    }

    if is_owed_statement { verdicts.owed_statements.push(tenant) }
  }

  verdicts
}

fn stop(edit accounts: Map<Tenant, Account>, stopped: [Tenant]) {
  claim every tenant: Tenant {
    if stopped.has(tenant) {
      not accounts.has(tenant)
    } else {
      identical(accounts.get(tenant), (old accounts).get(tenant))
    }
  }

  for tenant in stopped { accounts.swap_remove(tenant) }
}
