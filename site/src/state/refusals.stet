// Tells the host why an edit was refused.
import widgets/toasts
import ../rules/party { Refusal }

pub fn complain(refusal: Refusal) { toasts.show(refusal.explanation(), kind: :error) }
