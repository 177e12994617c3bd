// Getting a remedy to one rider. None of this is a verdict, so none of it is counted in the vote.
import ./remedy { Note }

pub type Answer = worked | failed | not_reached | not_needed

// A rider's request for a remedy, with their latest answer, if they've given one.
pub data Request { answer: Answer? = none, note: Note = "" }

pub fn Request.is_open(self) -> Bool { @answer is none | some(:not_reached) }

pub data Need {
  request: Request? = none,  // One that solving opened isn't here until it's answered.
  changes: Int = 0,          // How many presses have changed this, by which a late one is known.
}
