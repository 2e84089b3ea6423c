// What the page calls people, places, times and money.
import ./rules/money { Cash, Kind }
import ./rules/people { Party, Stall }
import ./rules/planner { shopper_count }
import ./rules/slate { Debt }

pub table trade_of(stall: Stall) -> Str {
  :fish    => "fishmonger"
  :baker   => "baker"
  :florist => "florist"
  :cheese  => "cheesemaker"
  :tea     => "tea seller"
  :potter  => "potter"
}

const shopper_names: [Str; shopper_count] = [
  "Ada", "Bruno", "Cleo", "Dev", "Edith", "Femi", "Greta", "Hugo", "Ines", "Jonah", "Kiko", "Lars",
  "Mabel", "Nico", "Odile", "Pavel", "Queenie", "Rafi", "Sunita", "Tomas", "Una", "Viggo", "Wanda",
  "Yusuf",
]

pub fn name_of(party: Party) -> Text {
  match party {
    :runner => "you"
    :seller(stall) => "the {trade_of(stall)}"
    :shopper(number) => shopper_names[number]
    :bank => "the bank"
  }
}

pub fn capitalized(words: Str) -> Text { "{words[..1].upper_ascii()}{words[1..]}" }

// The market opens at eight, and a step through its crowd takes ten minutes.
pub fn clock(time: Int) -> Text {
  hour = 8 + time / 6
  "{(hour - 1) % 12 + 1}:{time % 6}0 {if hour < 12 { "am" } else { "pm" }}"
}

pub fn spelled_out(cash: Cash) -> Text {
  if cash.is_empty() { return "nothing" }
  cash.pieces().map(kind => "{kind.value}").join(" + ")
}

const small_numbers = ["no", "one", "two", "three", "four", "five", "six", "seven", "eight", "nine"]

pub fn counted_out(cash: Cash) -> Text {
  var parts = List<Text>()
  for kind in reverse Kind.all {
    count = cash.count(kind)
    if count == 0 { continue }
    number: Text = if count < small_numbers.size { small_numbers[count] } else { "{count}" }
    parts.push("{number} {kind.value}{if count > 1 { "s" } else { "" }}")
  }

  last = parts.pop() else return "nothing"
  if parts.is_empty() { last } else { "{parts.join(", ")} and {last}" }
}

pub fn debt_in_words(debt: Debt) -> Text {
  verb = if debt.debtor == :runner { "owe" } else { "owes" }
  "{capitalized(name_of(debt.debtor))} {verb} {name_of(debt.creditor)} {debt.amount}."
}

// A closing lists what you owe, then what you're owed, and then the sellers' own debts. Within each
// of the three, they stay in the order that the slate has them.
pub fn in_closing_order(debts: [Debt]) -> List<Debt> {
  debts.sorted_by(debt => (debt.debtor != :runner, debt.creditor != :runner))
}

// A crowded slate lists the same three groups, but unlike a closing, each is in alphabetical order.
pub fn in_crowded_slate_order(debts: [Debt]) -> List<Debt> {
  in_closing_order(debts.sorted_by(debt => debt_in_words(debt)))
}

pub fn overdue_in_words(debt: Debt) -> Text {
  "You owe {name_of(debt.creditor)} {debt.amount}, overdue."
}

// They draw from the bank in the order of their numbers.
expect shopper_names[..] == shopper_names.sorted()

expect [0, 23, 24, 31, 60].map(clock) == ["8:00 am", "11:50 am", "12:00 pm", "1:10 pm", "6:00 pm"]
expect spelled_out(Cash.of([Kind.finch, :owl, :finch])) == "10 + 3 + 3"
expect counted_out(Cash { counts: [12, 0, 2, 0, 0, 1] }) == "one 50, two 4s and 12 1s"
