# busyrules
A Stet package that moves the busy rules of a first-match list forward, and extracts a small front table of them, without changing any outcome.
