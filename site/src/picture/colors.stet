// The paints that the pictures share.

pub const plaster: Literal = "#f7ecd4"
pub const timber: Literal = "#8a5a30"
pub const shade: Literal = "#5d4630"
pub const stone: Literal = "#c9c3b6"
pub const iron: Literal = "#55606b"
pub const red: Literal = "#c8452f"
pub const gold: Literal = "#f6c945"
pub const blue: Literal = "#4f86a8"
pub const brick: Literal = "#c47a5a"
pub const marble: Literal = "#fffdf5"
pub const glass: Literal = "#8cc3d4"
pub const purple: Literal = "#7a4f96"
