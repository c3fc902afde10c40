// The notebook's old library, in legacy/. old.c answers the port.
import ./ink { Action }

pub port Old {
  // Returns the closed file that the old recorder writes for these actions.
  record(actions: [Action]) readonly -> List<u8>
}
