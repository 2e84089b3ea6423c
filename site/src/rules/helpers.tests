import ./money { Cash, Kind }

// Lets a test write cash by its face values, as in `cash([20, 3, 3])`.
pub fn cash(values: [Int]) -> Cash {
  Cash.of(
    values.map(
      value => Kind.all.first_where(kind => kind.value == value)
        else panic("no piece is worth {value}")
    )
  )
}
