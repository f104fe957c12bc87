# After the Auction

An HTTP service that tracks deposits and settlement dates after home auctions, and shows how one
late buyer holds up linked sales.
