// The player's work.
import ./gold { Gold }

pub var gold = Gold.as_mended()
