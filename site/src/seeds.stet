// The rules draw no random numbers of their own, so a deal or a search is given a seed.

pub fn fresh() -> u32 { u32(Random.below(1_000_000_000)) }
