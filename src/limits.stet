// What counts as readable.
import ./breaks { Width }
import ./caption { Speed }

pub data Limits { speed: Speed = 17, width: Width = 42 }
