// The outcomes of a firewall's rules.

pub const deny = 0
pub const allow = 1
