// Saving the player's scores and half-made pastries, which every tab shares.
import storage
import ../rules/attempt { Attempt }
import ../rules/drafts { Drafts }
import ../rules/scores { Scores }

live saved_scores = storage.slot("scores", Scores())
pub live scores = @saved_scores.value

pub fn note_served(id: Text, moves: Size) { @saved_scores.change(it => it.record(id, moves)) }

live saved_drafts = storage.slot("drafts", Drafts())
pub live drafts = @saved_drafts.value

pub fn keep_draft(attempt: Attempt) { @saved_drafts.change(it => it.keep(attempt)) }
pub fn forget_draft(served: Attempt) { @saved_drafts.change(it => it.forget(served)) }
