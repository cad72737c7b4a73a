// How far a trial has got. Staff are sent all of this, and a client who has finished just its
// Standing.
import ./plan { TrialSize }

// How many of a trial's places are held by open reports, and how many by final ones.
pub data Places { size: TrialSize, held_open: Size, held_final: Size }

pub fn Places.taken(self) -> Int { @held_open + @held_final }

// An older trial has no `places`.
pub data Progress { places: Places?, is_enrolling: Bool, is_ended: Bool }

// A trial that `has_no_size` is from before there were sizes, and is never over.
pub type Standing = has_no_size | running | concluded | ended_early

pub fn Progress.standing(self) -> Standing {
  claim (result is :has_no_size) == (@places is none)
  claim if @places is some(places) and places.held_open + places.held_final <= places.size {
    (result is :concluded) == (places.held_final == places.size)
      and (result is :ended_early)
        == (@is_ended and places.held_open == 0 and places.held_final < places.size)
  }

  places = @places else return :has_no_size
  if places.held_open > 0 { return :running }
  if places.held_final >= places.size { return :concluded }
  if @is_ended { :ended_early } else { :running }
}

pub fn Progress.is_over(self) -> Bool { @standing() is :concluded | :ended_early }

// Returns why the owner can't stop, resume or end the trial, or none if they can.
pub fn Progress.refusal_to_run(self) -> Text? {
  if @is_over() { return "This trial is over." }
  if @is_ended { "The owner has ended this trial." } else { none }
}

// Returns why nobody can be enrolled now, or none if they can.
pub fn Progress.refusal_to_enroll(self) -> Text? {
  if @refusal_to_run() is some(reason) { return reason }
  if not @is_enrolling { return "The owner has stopped enrollment in this trial." }
  if @places is some(places) and places.taken() >= places.size {
    return "This trial is full, since all {places.size} of its places are taken."
  }

  none
}
