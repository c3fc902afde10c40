// The notebook's old library, in legacy/. old.c answers the port.
import ./ink { Action }
import ./page { Reading }

pub port Old {
  // Returns the closed file that the old recorder writes for these actions.
  record(actions: [Action]) readonly -> List<u8>

  // Returns what the old page reader finds, or none if it says that the file is damaged.
  read(file: [u8]) readonly -> Reading?
}
