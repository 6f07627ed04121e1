// The state of the interface.
import ./srt { Cue }

pub data App { cues: List<Cue>, selected: Size = 0 }
