// The state of the interface.
import ./track { Track }

pub data App { track: Track, selected: Size = 0, notice: Text = "" }
