// What counts as readable.
import ./breaks { Width }

pub data Limits { width: Width = 42 }
