// Limits the memory that guards take. A vast blocker can have thousands of guards for each rule,
// and others for the next. So once there are enough regions to fill several tables, a rule is
// passed over if one blocker gives it many.

import ../common/load { Load }
import ./ledger { Ledger }
import ./own_rows { OwnRows }
import ./regions { region_count }

const spare_tables = 4
const spare_regions = 1 << 18
const few_guards = 16

// Returns false if the rule is passed over, or if one blocker's guards alone leave no room for it.
// `loads` has each rule's number of rows.
internal fn may_list_guards<T: Owned + Copy + Equal>(
  rule: u32,
  blockers: [u32],
  loads: [Load],
  capacity: Size,
  edit own_rows: OwnRows,
  edit ledger: Ledger<T>,
) -> Bool {
  most_regions = spare_tables * capacity + spare_regions

  // Rows that aren't listed take no memory, but they count too, or indexing would change which
  // rules are passed over. Rules may share them, so they have to be numbered to be counted. That's
  // put off until it matters.
  if ledger.region_count() <= most_regions
      and own_rows.has_unnumbered()
      and overflows(rule, blockers, few_guards, loads, ledger) {
    own_rows.number_until(most_regions, edit ledger)
  }

  room = capacity - loads[rule].cost
  most_guards = if ledger.region_count() > most_regions { min(room, few_guards) } else { room }
  not overflows(rule, blockers, most_guards, loads, ledger)
}

// Says whether any one blocker gives the rule more guards than this, without listing them.
fn overflows<T: Owned + Copy + Equal>(
  rule: u32,
  blockers: [u32],
  most_guards: Int,
  loads: [Load],
  ledger: Ledger<T>,
) -> Bool {
  wanted = ledger.rules[rule].conditions
  blockers.any(blocker => {
    loads[blocker].cost > most_guards
      and region_count(ledger.layout, ledger.rules[blocker].conditions, wanted) > most_guards
  })
}
