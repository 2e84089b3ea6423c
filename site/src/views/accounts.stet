// The day's accounts, which show that the money adds up.
import fields
import extra/data_table
import ../game
import ../rules/books { Books }
import ../rules/ledger { Ledger }
import ../rules/people { Party }
import ../rules/planner { shopper_count }
import ../words { capitalized, name_of }

pub data Account { who: Text, opening: Int, trade: Int, cash: Int, slate: Int, closing: Int }
pub Account is fields.Fields

fn account(books: Books, who: Text, parties: [Party], trade: Int) -> Account {
  Account {
    who,
    opening: parties.sum(party => books.dawn.worth(party)),
    trade,
    cash: parties.sum(party => books.cash_of(party).value()),
    slate: parties.sum(party => books.now.slate.balance(party)),
    closing: parties.sum(party => books.now.worth(party)),
  }
}

fn all_accounts(books: Books) -> List<Account> {
  var accounts: List<Account> = [account(books, "You", [:runner], 0)]
  for stall in game.market.stalls {
    takings = books.sales.filter(sale => sale.stall == stall).sum(sale => sale.price)
    accounts.push(account(books, capitalized(name_of(:seller(stall))), [:seller(stall)], takings))
  }

  shoppers = List.filled_by(shopper_count, number => Party.shopper(number))
  accounts.push(account(books, "The shoppers", shoppers, -books.sales.sum(sale => sale.price)))
  accounts
}

fn stock(ledger: Ledger) -> Text {
  "{ledger.pieces.size} pieces worth {ledger.pieces.sum(piece => piece.kind.value).with_commas()} quills"
}

pub view Accounts() {
  live books = game.market.books
  live columns = [
    data_table.column("who", "Who"),
    data_table.column("opening", "Worth at dawn", numeric: true),
    data_table.column("trade", "Sales", numeric: true),
    data_table.column("closing", "Worth now", numeric: true),
    data_table.column("cash", "In cash", numeric: true),
    data_table.column("slate", "On the slate", numeric: true),
  ]
  live table = data_table.table(all_accounts(@books), row => row.who, @columns)

  <p class="stock">
    "The market opened with {stock(@books.dawn.ledger)}, and closed with {stock(@books.now.ledger)}."
  </p>
  <data_table.Table table={@table} label="The accounts"/>
}
