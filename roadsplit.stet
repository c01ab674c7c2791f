// Splits one sweep of a spinning laser scanner into ground, obstacles and overhead structures.

pub module
