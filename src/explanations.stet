// Puts the steps of a walk into words.
import ./causes { Share, Step, Survey, drivers, new_predecessor, shares_of_waiting }
import ./comparison { Entry }
import ./wording { days, signed }

// A few words to go under the step's name, such as "+5 longer, -3 slack".
pub fn brief(entries: [Entry], survey: Survey, step: Step) -> Text {
  var parts = List<Text>()
  if entries[step.entry].original is none {
    parts.push("{signed(step.own)} new task")
  } else if step.own != 0 {
    parts.push("{signed(step.own)} {if step.own > 0 { "longer" } else { "shorter" }}")
  }

  for share in shares_of_waiting(entries, survey, step) {
    parts.push("{signed(share.days_lost)} {label(share.reason)}")
  }

  if parts.is_empty() { parts.push("unchanged") }
  if drivers(entries, survey, step.entry).size > 1 { parts.push("tie") }
  parts.join(", ")
}

table label(reason: causes.Reason) -> Str {
  :new_link     => "new link"
  :slack(_)     => "slack used"
  :overtaken(_) => "path shortened"
  :shortened(_) => "path shortened"
  :dropped(_)   => "link dropped"
}

// Sentences on the step at `place`, and on any tie there.
pub fn in_full(entries: [Entry], survey: Survey, steps: [Step], place: Size) -> Text {
  step = steps[place]
  var sentences = List<Text>()
  if own_sentence(entries[step.entry], step) is some(own) { sentences.push(own) }
  for number, share in shares_of_waiting(entries, survey, step) {
    sentences.push(waiting_sentence(entries, share, is_first: number == 0))
  }

  if sentences.is_empty() { sentences.push("It gained and lost nothing itself.") }
  if new_predecessor(entries, steps, place) is some(at) {
    sentences.push("{entries[at].name} is a new predecessor.")
  }

  if steps.get(place + 1) is some(next) {
    others = drivers(entries, survey, step.entry).filter(driver => driver != next.entry)
    if not others.is_empty() {
      names = others.map(driver => copy entries[driver].name).join(", ")
      sentences.push("Press t for what ties with {entries[next.entry].name}: {names}.")
    }
  }

  sentences.join(" ")
}

fn own_sentence(entry: Entry, step: Step) -> Text? {
  if step.own == 0 { return none }
  was = entry.original else return "{change(step.own)} as a new task."
  "{change(step.own)} by taking {was.days + step.own} instead of {was.days}."
}

// A step's shares all name the same task, so one for slack only does so if it comes first.
fn waiting_sentence(entries: [Entry], share: Share, is_first: Bool) -> Text {
  why: Text = match share.reason {
    :new_link => "by waiting for work that it originally didn't"
    :slack(at) if is_first => "from slack, since it originally waited for {entries[at].name}"
    :slack(_) => "from slack"
    :overtaken(at) => "since {entries[at].name} ends earlier and no longer holds it up"
    :shortened(at) if entries[at].current is none =>
      "since the work that led to {entries[at].name} ends earlier"
    :shortened(at) => "since {entries[at].name} ends earlier"
    :dropped(at) if entries[at].current is none => "since {entries[at].name} was removed"
    :dropped(at) => "since {entries[at].name} is no longer its predecessor"
  }

  "{change(share.days_lost)} {why}."
}

fn change(lost: Int) -> Text {
  if lost > 0 { "Lost {days(lost)}" } else { "Gained {days(-lost)}" }
}

// The totals, and then every cause, the largest first.
pub fn summary(entries: [Entry], survey: Survey, steps: [Step]) -> Text {
  var shares = List<(Int, Text)>()
  for place, step in steps {
    name = entries[step.entry].name
    linked = new_predecessor(entries, steps, place)
    if step.own != 0 { shares.push((step.own, name)) }
    for share in shares_of_waiting(entries, survey, step) {
      cause: Text = match (share.reason, linked) {
        (:new_link, some(at)) => "from {entries[at].name} to {name}"
        (:slack(_), some(at)) => "at {name} (now after {entries[at].name})"
        else => "at {name}"
      }

      shares.push((share.days_lost, "{label(share.reason)} {cause}"))
    }
  }

  if shares.is_empty() { return "Nothing on the way gained or lost a day" }
  lost = shares.sum(share => max(share.0, 0))
  gained = shares.sum(share => max(-share.0, 0))
  shares.sort_by(share => -share.0.abs())
  "Lost {lost}, gained {gained}: {shares.map(((count, cause)) => "{signed(count)} {cause}").join(", ")}"
}
