# The House Nobody Watches

A shared dream house, which players reach over TCP with a plain line-by-line client.
