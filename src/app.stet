// The state of the interface.
import ./editor { Editor }

// `notice` is shown until the next key.
pub data App { editor: Editor, notice: Text = "" }
