// Getting a remedy to one rider. None of this is a verdict, so none of it is counted in the vote.
import ./remedy { Note }

pub type Answer = worked | failed | not_reached | not_needed

// A rider's request for a remedy, with their latest answer, if they've given one.
pub data Request { answer: Answer? = none, note: Note = "" }

pub fn Request.is_open(self) -> Bool { @answer is none | some(:not_reached) }

// The workshop's word that it has fitted the remedy.
pub data Mark { by_id: Text, at: Moment }

pub data Need {
  request: Request? = none,  // One that solving opened isn't here until it's answered.
  mark: Mark? = none,

  // How often they've asked or answered, or been marked or unmarked. A late press is known by it.
  changes: Int = 0,
}
