// Making a challenge, from a hold's screen or from the dialog for several stages.
import widgets/dialog
import widgets/toasts
import ../../src/challenges { Shoot, StageChoices }

// Returns false if the producer thinks again.
pub fn ask_and_challenge(
  production_id: Text,
  stages: StageChoices,
  question: Text,
  detail: Text,
) -> Bool {
  is_sure = await dialog.confirm(question, detail: detail, accept: "Commit and challenge")
  if is_sure {
    _ = await Server.challenges.make(Shoot { production_id, stages })
    toasts.show("Your challenge is on the clock.", kind: :success)
  }

  is_sure
}
