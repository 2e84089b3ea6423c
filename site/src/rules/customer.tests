import ./helpers { cash }

expect offer(cash([20, 4, 3]), 7) == cash([4, 3])
expect offer(cash([50, 20, 4, 3]), 8) == cash([20])
expect offer(cash([4, 4, 10]), 5) == cash([4, 4])
expect offer(cash([4]), 5) is none
