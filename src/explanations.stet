// Puts the steps of a walk into words.
import ./causes { Survey }
import ./comparison { Comparison, Entry }
import ./drivers { Driver, former_link }
import ./phase_figures
import ./reasons { Reason, Share, share_of_driver_change, shares_of_waiting }
import ./steps { Step, new_predecessor }
import ./task_list { Link }
import ./wording { days, full_date, link_text, signed }

// A few words to go under the step's name, such as "+5 longer, -3 slack".
pub fn brief(both: Comparison, survey: Survey, step: Step) -> Text {
  entries = both.entries
  var parts = List<Text>()
  if entries[step.entry].original is none {
    parts.push("{signed(step.own)} new task")
  } else if step.own != 0 {
    parts.push("{signed(step.own)} {if step.own > 0 { "longer" } else { "shorter" }}")
  }

  if share_of_driver_change(entries, step) is some(share) { parts.push(labeled(share)) }
  if not step.removed.is_empty() { parts.push("{signed(-step.removed_days())} work removed") }
  parts += shares_of_waiting(entries, survey.restored, step).map(labeled)

  if step.point is :start { parts.push("start only") }
  if parts.is_empty() {
    parts.push(if entries[step.entry].was_undated() { "can't be compared" } else { "unchanged" })
  }

  if survey.ties.branches_at(entries, step.entry).size > 1 { parts.push("tie") }
  parts.join(", ")
}

fn labeled(share: Share) -> Text { "{signed(share.days_lost)} {label(share.reason)}" }

table label(reason: Reason) -> Str {
  :link_changed(_, _) => "link changed"
  :date_changed       => "date changed"
  :new_date           => "new date"
  :lag(_)             => "lag"
  :new_link           => "new link"
  :slack(_)           => "slack used"
  :overtaken(_)       => "path shortened"
  :shortened(_)       => "path shortened"
  :dropped(_)         => "link dropped"
}

// Sentences on the step at `place`, and on any tie there.
pub fn in_full(both: Comparison, survey: Survey, steps: [Step], place: Size) -> Text {
  entries = both.entries
  step = steps[place]
  var sentences = List<Text>()
  if own_sentence(entries[step.entry], step) is some(own) { sentences.push(own) }
  if share_of_driver_change(entries, step) is some(share) {
    sentences.push(share_sentence(entries, step, share, is_first: true))
  }

  if removal_sentence(entries, step) is some(sentence) { sentences.push(sentence) }
  for number, share in shares_of_waiting(entries, survey.restored, step) {
    is_first = number == 0 and step.removed.is_empty()
    sentences.push(share_sentence(entries, step, share, is_first))
  }

  if sentences.is_empty() {
    sentences.push(
      if entries[step.entry].was_undated() {
        "It can't be compared, since a circle left it no original dates."
      } else {
        "It gained and lost nothing itself."
      }
    )
  }

  if step.point is :start {
    sentences.push("Only its start counts here, not its duration.")
  }

  if driver_sentence(both, step) is some(sentence) { sentences.push(sentence) }
  others = survey.ties.branches_at(entries, step.entry).filter(driver => driver != step.driver)
  if not others.is_empty() {
    names = others.map(driver => driver_name(entries, driver)).join(", ")
    sentences.push("Press t for what ties with {driver_name(entries, step.driver)}: {names}.")
  }

  // There can be any number of these, so they come last, where they can't push out the rest.
  if step.removed.size > 1 {
    listed = step.removed.map(removal => "{entries[removal.task].name} ({days(removal.days)})")
    sentences.push("The removed tasks are {listed.join(", ")}.")
  }

  sentences.join(" ")
}

fn driver_name(entries: [Entry], driver: Driver) -> Text {
  match driver {
    :link(link) => entries[link.task].name
    :date => "its date"
    :project_start => "the project's start"
  }
}

// What there is to say of the step's driver, besides its days.
fn driver_sentence(both: Comparison, step: Step) -> Text? {
  entries = both.entries
  if step.driver is :date {
    // A date that changed has been named already.
    if step.driver_change != 0 { return "The walk ends here." }
    day = entries[step.entry].current?.not_before else panic("the walk ends at its date")
    return "It can't be before {full_date(day)}, so the walk ends here."
  }

  :link(link) = step.driver else return none
  if new_predecessor(both, step) is some(at) { return "{entries[at].name} is a new predecessor." }

  was = try former_link(entries[step.entry], step.driver)
  if was == link or step.driver_change != 0 { return none }
  "Its link changed from {link_text(entries, was)} to {link_text(entries, link)}."
}

fn own_sentence(entry: Entry, step: Step) -> Text? {
  if step.own == 0 { return none }
  was = entry.original else return "{change(step.own)} as a new task."
  "{change(step.own)} by taking {was.days + step.own} instead of {was.days}."
}

fn removal_sentence(entries: [Entry], step: Step) -> Text? {
  what: Text = match step.removed {
    [] => return none
    [only] => "{entries[only.task].name} was"
    else => "{step.removed.size} tasks were"
  }

  "{change(-step.removed_days())} since {what} removed."
}

// The sentences on a step's waiting are all about the same task, so one on slack or on a dropped
// link only names it if that sentence comes first.
fn share_sentence(entries: [Entry], step: Step, share: Share, is_first: Bool) -> Text {
  why: Text = match share.reason {
    :link_changed(was, now) =>
      "since its link changed from {link_text(entries, was)} to {link_text(entries, now)}"
    :lag(link) => "from the new lag in {link_text(entries, link)}"
    :date_changed => "since {date_change(entries[step.entry])}"
    :new_date => "by waiting for a date that the original lacked"
    :new_link => "by waiting for work that it originally didn't"
    :slack(:project_start) => "from slack, since it originally started with the project"
    :slack(driver) if is_first =>
      "from slack, since it originally waited for {driver_name(entries, driver)}"
    :slack(_) => "from slack"
    :overtaken(link) => "since {is_earlier(entries, link)} and no longer holds it up"
    :shortened(link) if entries[link.task].current is none =>
      "since the work that led to {entries[link.task].name} ends earlier"
    :shortened(link) => "since {is_earlier(entries, link)}"
    :dropped(_) if not is_first => "from the dropped link"
    :dropped(link) if entries[link.task].current is none =>
      "by losing its link when {entries[link.task].name} was removed"
    :dropped(link) => "since {entries[link.task].name} is no longer its predecessor"
  }

  "{change(share.days_lost)} {why}."
}

fn date_change(entry: Entry) -> Text {
  was = entry.original?.not_before else panic("only an old date can change")
  now = entry.current?.not_before else return "its date, {full_date(was)}, was removed"

  // If only one version is a milestone, even the same date allows another start.
  (was_milestone, is_milestone) = (entry.original?.days == 0, entry.current?.days == 0)
  if was_milestone == is_milestone {
    return "its date changed from {full_date(was)} to {full_date(now)}"
  }

  (from, to, what) = if is_milestone {
    ("start", "end", "milestone")
  } else {
    ("end", "start", "task")
  }

  "its date changed from the {from} of {full_date(was)} to the {to} of {full_date(now)}, as a {what}"
}

fn is_earlier(entries: [Entry], link: Link) -> Text {
  "{entries[link.task].name} {if link.from is :start { "starts" } else { "ends" }} earlier"
}

fn change(lost: Int) -> Text {
  if lost > 0 { "Lost {days(lost)}" } else { "Gained {days(-lost)}" }
}

// One item in a summary, such as "+3 new link from A to B" or "-2 Build".
type Mention { days_lost: Int, words: Text }

// The totals, and then every cause, the largest first.
pub fn summary(both: Comparison, survey: Survey, steps: [Step]) -> Text {
  entries = both.entries
  var mentions = List<Mention>(), removed_places = Map<Size, Size>()
  for step in steps {
    name = entries[step.entry].name
    linked = new_predecessor(both, step)
    if step.own != 0 { mentions.push(Mention { days_lost: step.own, words: name }) }

    // A removed task is listed once, even if it takes days from several steps.
    for removal in step.removed {
      place = removed_places.get_or_insert(removal.task, mentions.size)
      if place == mentions.size {
        mentions.push(Mention { days_lost: 0, words: "{entries[removal.task].name} removed" })
      }

      mentions[place].days_lost -= removal.days
    }

    for share in all_shares(entries, survey, step) {
      cause: Text = match (share.reason, linked) {
        (:link_changed(_, link) | :lag(link), _) => "from {entries[link.task].name} to {name}"
        (:new_link, some(at)) => "from {entries[at].name} to {name}"
        (:slack(_), some(at)) => "at {name} (now after {entries[at].name})"
        else => "at {name}"
      }

      mentions.push(Mention { days_lost: share.days_lost, words: "{label(share.reason)} {cause}" })
    }
  }

  mentions.sort_by(mention => -mention.days_lost.abs())
  with_totals(entries, steps, mentions, qualifier: "")
    else "Nothing on the way gained or lost a day"
}

fn all_shares(entries: [Entry], survey: Survey, step: Step) -> List<Share> {
  var shares = shares_of_waiting(entries, survey.restored, step)
  if share_of_driver_change(entries, step) is some(share) { shares.insert(0, share) }
  shares
}

// The totals, and then each outermost phase's days, the largest first.
pub fn summary_by_phase(both: Comparison, steps: [Step]) -> Text {
  figures = phase_figures.of_walk(both.entries, steps)
  mentions = figures.map(figure => Mention {
    days_lost: figure.days_lost,
    words: figure.phase else "outside any phase",
  })

  with_totals(both.entries, steps, mentions, qualifier: ", by phase")
    else "No phase gained or lost days overall"
}

const no_total = "No total (the original has a circle)"

// Whether a circle in the original hides how far the walk's date moved.
fn lacks_total(entries: [Entry], steps: [Step]) -> Bool {
  entries[steps[0].entry].original?.span is none
    and steps.any(step => entries[step.entry].was_undated())
}

// Returns none if it's known that there's nothing to tell.
fn with_totals(entries: [Entry], steps: [Step], mentions: [Mention], qualifier: Str) -> Text? {
  listed = mentions.map(mention => "{signed(mention.days_lost)} {mention.words}").join(", ")
  if lacks_total(entries, steps) {
    return if mentions.is_empty() { no_total } else { "{no_total}{qualifier}: {listed}" }
  }

  if mentions.is_empty() { return none }
  lost = mentions.sum(mention => max(mention.days_lost, 0))
  gained = mentions.sum(mention => max(-mention.days_lost, 0))
  "Lost {lost}, gained {gained}{qualifier}: {listed}"
}
