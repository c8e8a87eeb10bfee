// The program's whole state. It knows nothing about the terminal.
import ./desk { Desk }

pub data App { desk: Desk }

pub fn App.new(seed: Int) -> App { App { desk: Desk.new(seed) } }
