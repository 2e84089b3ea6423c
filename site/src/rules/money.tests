import ./helpers { cash }

expect cash([1, 3, 4, 10, 20, 50]).value() == 88
expect cash([3, 3, 50]).piece_count() == 3
expect cash([3, 50, 3]).pieces() == [:swan, :finch, :finch]
expect cash([3, 3, 4]).covers(cash([3, 4]))
expect not cash([50, 3]).covers(cash([3, 3]))
expect cash([]).is_empty() and not cash([1]).is_empty()
expect cash([3, 4]).plus(cash([3])) == cash([3, 3, 4])
expect cash([3, 3, 4]).without(cash([3, 10])) == cash([3, 4])
