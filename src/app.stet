// The state of the interface, and what the user can do to it. It knows nothing about the screen.
import ./design { Design }
import ./survey { Survey }

pub type App { pub readonly survey: Frozen<Survey>, pub selected_part: Size = 0 }

// `saved` is what the mooring's folder holds, if anything.
pub fn App.new(saved: Design?) -> App { App { survey: Frozen.of(Survey(saved else Design.new())) } }
