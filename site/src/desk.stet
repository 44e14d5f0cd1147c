// The job that's open, and what follows from it.
import storage
import ./rules/job { Job }
import ./rules/lists { read_lists }
import ./rules/review { reconcile }
import ./sample

live saved = storage.slot("job", Job(sample.marlowe_house))

pub live pasted = @saved.value.pasted
pub live adjustments = @saved.value.adjustments
pub live lists = read_lists(@saved.value)
pub live building = @lists.building
pub live review = reconcile(@lists, @adjustments)
pub live tally = @review.tally
pub live times_logged = @review.times_logged()
