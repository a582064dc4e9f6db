// How the page puts things.
import ./clock
import ./mail { Mail }

pub fn errand(mail: Mail) -> Text { "to {mail.to.label} by {clock.label(mail.due)}" }
