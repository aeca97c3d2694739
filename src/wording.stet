// How dates and numbers of days are put into words.
import time { Date }
import ./calendar { Day }
import ./comparison { Entry }
import ./task_list { Link }

const weekday_names: [Str; 7] = ["Mon", "Tue", "Wed", "Thu", "Fri", "Sat", "Sun"]

// Such as "8 Jan".
pub fn short_date(day: Day) -> Text {
  date = Date.from_day_number(day)
  "{date.day} {time.month_names[date.month - 1][..3]}"
}

// Such as "Fri 8 Jan 2027".
pub fn full_date(day: Day) -> Text {
  date = Date.from_day_number(day)
  "{weekday_names[date.weekday() - 1]} {short_date(day)} {date.year}"
}

pub fn days(count: Int) -> Text { count.with_noun("day", "days") }

pub fn signed(count: Int) -> Text {
  if count > 0 { "+{count}" } else { "{count}" }
}

// As it could be written in a task list, such as "aFS+2" or "aSS".
pub fn link_text(entries: [Entry], link: Link) -> Text {
  "{entries[link.task].id}{link.from.kind}{if link.lag == 0 { "" } else { signed(link.lag) }}"
}

// A few words on a task's length and slack.
pub fn standing(entry: Entry) -> Text {
  now = entry.current else return "removed"
  length = if now.days == 0 { "milestone" } else { days(now.days) }
  if entry.is_critical() { return "{length}, critical" }
  if now.slack is some(slack) { "{length}, slack {slack}" } else { length }
}
