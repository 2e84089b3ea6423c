// What each stall sells. None of the prices is round, which is the whole trouble.
import ./people { Stall }

pub fn wares_at(stall: Stall) -> List<(Text, Int)> {
  match stall {
    :fish => [("two mackerel", 13), ("a crab", 17), ("a pot of shrimp", 9), ("a whole salmon", 36)]
    :baker => [("a currant bun", 3), ("a rye loaf", 6), ("a plum tart", 7), ("a pretzel", 4)]
    :florist => [("tulips", 14), ("violets", 6), ("a dozen roses", 33), ("a fern", 16)]
    :cheese => [("a wedge of blue", 12), ("butter", 7), ("goat cheese", 16), ("a cheddar", 27)]
    :tea => [("mint tea", 3), ("cocoa", 4), ("tea for two", 7), ("a tin of oolong", 11)]
    :potter => [("an egg cup", 9), ("a blue jug", 23), ("a teapot", 37), ("a bowl", 17)]
  }
}
