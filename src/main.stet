// Pairs measured coat shells and liners with their orders.

fn main() {}
