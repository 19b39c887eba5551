// The books in whole milliliters, as the page shows them. Rounding each figure by itself would give
// totals that are slightly off, so the stored water takes up the slack.
import ./bed { Bed }
import ./garden { Garden, harvest, planter_count }
import ./grid
import ./soil
import ./units { milliliter }

pub data Account { stored: Int, drained: Int, evaporated: Int, drunk: Int }

pub fn Account.total(self) -> Int { @stored + @drained + @evaporated + @drunk }

// Each loss is this bed's, rounded down, and what's stored is within 3 mL of what its cells hold.
pub spec fn is_account_of(account: Account, bed: Bed) -> Bool {
  in_cells = bed.cells.sum(cell => cell.water)
  account.stored + account.drained + account.evaporated + account.drunk == bed.received / milliliter
    and account.drained == bed.drained / milliliter
    and account.evaporated == bed.evaporated / milliliter
    and account.drunk == bed.drunk / milliliter
    and account.stored >= 0
    and (account.stored * milliliter - in_cells).abs() < 3 * milliliter
}

pub fn account_of(bed: Bed) -> Account {
  claim is_account_of(result, bed)

  (drained, evaporated) = (bed.drained / milliliter, bed.evaporated / milliliter)
  drunk = bed.drunk / milliliter
  stored = bed.received / milliliter - drained - evaporated - drunk
  Account { stored, drained, evaporated, drunk }
}

// `whole` is the sum of the planters' accounts.
pub data Ledger { accounts: List<Account>, whole: Account, in_barrel: Int }

pub fn Ledger.of(garden: Garden) -> Ledger {
  claim result.in_barrel + result.whole.total() == harvest / milliliter
  claim 0 <= result.in_barrel * milliliter - garden.barrel < planter_count * milliliter

  // Each planter has its own figures, and each of the barrel's is the sum of those three.
  claim result.accounts.size == planter_count
  claim every id, planter in garden.planters { is_account_of(result.accounts[id], planter.bed) }
  claim result.whole.stored == result.accounts.sum(account => account.stored)
  claim result.whole.drained == result.accounts.sum(account => account.drained)
  claim result.whole.evaporated == result.accounts.sum(account => account.evaporated)
  claim result.whole.drunk == result.accounts.sum(account => account.drunk)

  accounts = garden.planters.map(planter => account_of(planter.bed))
  whole = accounts[0].plus(accounts[1]).plus(accounts[2])
  Ledger { accounts, whole, in_barrel: harvest / milliliter - whole.total() }
}

fn Account.plus(self, other: Account) -> Account {
  Account {
    stored: @stored + other.stored,
    drained: @drained + other.drained,
    evaporated: @evaporated + other.evaporated,
    drunk: @drunk + other.drunk,
  }
}

test "fractions of a milliliter that have left are counted as stored until they add up" {
  var bed = Bed.new(List.filled(grid.cell_count, soil.Material.air))
  _ = bed.pour(0, 10 * milliliter)
  bed.lose(0, 1_900_000, :drained)
  bed.lose(0, 2_900_000, :evaporated)
  bed.lose(0, 3_900_000, :drunk)
  expect account_of(bed) == Account { stored: 4, drained: 1, evaporated: 2, drunk: 3 }
}
