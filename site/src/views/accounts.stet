// The accounts since the first dawn, which show that the money adds up.
import fields
import extra/data_table
import ../rules/ledger { Ledger }
import ../rules/people { Party, Stall }
import ../rules/planner { shopper_count }
import ../rules/stint { Stint }
import ../state/game
import ../words { capitalized, name_of }

pub data Account {
  who: Text,
  opening: Int,
  trade: Int,
  cash: Int,
  bank: Int,
  slate: Int,
  closing: Int,
}

pub Account is fields.Fields

fn account(stint: Stint, who: Text, parties: [Party], trade: Int) -> Account {
  now = stint.today.books.now
  Account {
    who,
    opening: parties.sum(party => stint.dawn.worth(party)),
    trade,
    cash: parties.sum(party => now.ledger.cash_of(party).value()),
    bank: parties.sum(party => now.at_bank(party)),
    slate: parties.sum(party => now.slate.balance(party)),
    closing: parties.sum(party => now.worth(party)),
  }
}

fn all_accounts(stint: Stint) -> List<Account> {
  sales = stint.earlier.flat_map(day => day.books.sales) + stint.today.books.sales
  var accounts: List<Account> = [account(stint, "You", [:runner], 0)]
  for stall in Stall.all {
    // In a week, a seller has a balance even before their stall opens.
    if not stint.is_week and not stint.today.stalls.has(stall) { continue }
    takings = sales.filter(sale => sale.stall == stall).sum(sale => sale.price)
    accounts.push(account(stint, capitalized(name_of(:seller(stall))), [:seller(stall)], takings))
  }

  shoppers = List.filled_by(shopper_count, number => Party.shopper(number))
  accounts.push(account(stint, "The shoppers", shoppers, -sales.sum(sale => sale.price)))
  accounts
}

fn stock(ledger: Ledger) -> Text {
  "{ledger.pieces.size} pieces worth {ledger.pieces.sum(piece => piece.kind.value).with_commas()} quills"
}

pub view Accounts() {
  live is_week = game.stint.is_week
  live opening = stock(game.stint.dawn.ledger)
  live ledger = game.market.books.now.ledger
  live vault = @ledger.cash_of(:bank)
  live columns = [
    data_table.column("who", "Who"),
    data_table.column(
      "opening",
      if @is_week { "Worth at Monday's dawn" } else { "Worth at dawn" },
      numeric: true,
    ),
    data_table.column("trade", "Sales", numeric: true),
    data_table.column("closing", "Worth now", numeric: true),
    data_table.column("cash", "In cash", numeric: true),
    data_table.column("bank", "At the bank", numeric: true),
    data_table.column("slate", "On the slate", numeric: true),
  ].filter(column => @is_week or column.field != "bank")
  live table = data_table.table(all_accounts(game.stint), row => row.who, @columns)

  <p class="stock">
    if @is_week {
      "The week opened with {@opening}, and now has {stock(@ledger)}. "
      "The bank holds {@vault.piece_count()} of them, worth {@vault.value().with_commas()}."
    } else {
      "The market opened with {@opening}, and closed with {stock(@ledger)}."
    }
  </p>
  <data_table.Table table={@table} label="The accounts"/>
}
