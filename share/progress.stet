// How far a trial has got. Clients aren't sent this.
import ./plan { TrialSize }

// How many of a trial's places are held by open reports, and how many by final ones.
pub data Places { size: TrialSize, held_open: Size, held_final: Size }

pub fn Places.taken(self) -> Int { @held_open + @held_final }

// An older trial has no `places`.
pub data Progress { places: Places?, is_enrolling: Bool }

// Returns why nobody can be enrolled now, or none if they can.
pub fn Progress.refusal_to_enroll(self) -> Text? {
  if not @is_enrolling { return "The owner has stopped enrollment in this trial." }
  if @places is some(places) and places.taken() >= places.size {
    return "This trial is full, since all {places.size} of its places are taken."
  }

  none
}
