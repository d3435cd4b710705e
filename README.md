# Am I Still Leading
A UDP server that takes secret maximum bids before an auction, and answers each with the current price.
