// Proves that asking for a submission by its id tells nothing about those that the caller may not
// see. Every route with an id starts that way. Nothing calls this code.
import error
import ./access { Action, Viewer }
import ./state { State }
import ./submission { Submission }

type Outcome = found(Submission) | refused(error.Error)

fn look_up(state: State, viewer: Viewer, id: Str, action: Action) -> Outcome {
  :found(access.submission(state, viewer, id, action) catch refusal { return :refused(refusal) })
}

// The caller gets just what they would if it didn't exist, whether that's a row or a refusal.
pub fn hidden_submission_changes_no_lookup(
  edit state: State,
  viewer: Viewer,
  asked_id: Str,
  action: Action,
  hidden_id: Str,
) -> ProofOnly<Bool> fails nothing {
  claim result

  hidden = state.submissions.get(hidden_id) else return proof_only(true)
  spec is_entitled = access.is_entitled(state, viewer, hidden)
  before = look_up(state, viewer, asked_id, action)
  state.submissions.remove(hidden_id)
  after = look_up(state, viewer, asked_id, action)
  proof_only(is_entitled or identical(before, after))
}
