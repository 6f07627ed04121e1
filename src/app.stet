// The state of the interface.
import ./limits { Limits }
import ./track { Track }

pub data App { track: Track, limits: Limits, selected: Size = 0, notice: Text = "" }
