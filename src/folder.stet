// The folder that holds a farm. This is the only module that writes files.
import io
import json
import ./farm { Farm }
import ./sheet { Sheet }

// Keeps a second copy of the program out, for as long as the result is kept, since each would save
// over the other's changes.
pub fn lock(folder: Path) -> io.Lock {
  io.make_folders(folder)
  io.lock("{folder}/", 0s)
}

// Returns none if no farm has been saved there yet.
pub fn load(folder: Path) -> Farm? {
  saved = io.read("{folder}/farm.json") catch io.Error { reason: :missing, .. } { return none }
  json.decode_saved<Farm>(saved)
}

pub fn file_text(farm: Farm) -> Text { "{json.pretty(json.encode(farm))}\n" }

pub fn save(folder: Path, farm: Farm) { io.save("{folder}/farm.json", file_text(farm)) }

// Replaces any earlier sheet for that week, and returns the file's name.
pub fn save_sheet(folder: Path, week: Sheet) -> Text {
  name = "crew-{week.monday}.txt"
  io.save("{folder}/{name}", week.text)
  name
}
