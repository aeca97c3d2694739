// Finds the reasons for a step's days, other than its own duration and its removed tasks.
import ./comparison { Entry, Version }
import ./drivers {
  Driver, determines, former_link, held_up, holds_until, original_drivers, ready_by,
}
import ./removals { Restored }
import ./steps { Step }
import ./task_list { Link }

// Why a task's start moved, beyond what the next step explains. A reason for less waiting has what
// originally held the task up, as the original plan had it.
pub type Reason =
  | link_changed(was: Link, now: Link)  // The link that the walk takes, or one that was eased.
  | date_changed  // The date that the walk ends at, or one that was eased or removed.
  | new_date  // It waits for a date that the original lacked.
  | lag(Link)  // One of the link's tasks is new, so all of its lag is too.
  | new_link  // It waits for work that it originally didn't have to.
  | slack(Driver)  // The path that now determines its date had that many days to spare.
  | overtaken(Link)  // It starts earlier, as that task is earlier and no longer holds it up.
  // The same, but that link still ties for last, or was dropped or eased as well.
  | shortened(Link)
  | dropped(Link)  // That task is no longer a predecessor.

// The part of a step's days that one reason accounts for.
pub data Share { days_lost: Int, reason: Reason }

// The reason for a change in the step's driver itself, if that's worth any days.
pub fn share_of_driver_change(entries: [Entry], step: Step) -> Share? {
  if step.driver_change == 0 { return none }
  :link(link) = step.driver
    else return Share { days_lost: step.driver_change, reason: :date_changed }
  former = former_link(entries[step.entry], step.driver)
  reason: Reason = if former is some(was) { :link_changed(was, link) } else { :lag(link) }
  Share { days_lost: step.driver_change, reason }
}

// Shares out the change in a step's waiting among its reasons, apart from the days that
// `step.removed` has already taken.
pub fn shares_of_waiting(entries: [Entry], restored: Restored, step: Step) -> List<Share> {
  require step.removed_days() <= max(-step.waiting, 0)
  claim result.sum(share => share.days_lost) - step.removed_days() == step.waiting
  claim every share in result {
    if step.waiting > 0 {
      share.days_lost > 0
        and share.reason == if step.driver is :date { Reason.new_date } else { Reason.new_link }
    } else {
      share.days_lost < 0
        and is_borne_out(entries, step.entry, share.reason)
        and is_worth(entries, step, share.reason, -share.days_lost)
    }
  }

  if step.waiting == 0 { return [] }
  if step.waiting > 0 {
    reason: Reason = if step.driver is :date { :new_date } else { :new_link }
    return [Share { days_lost: step.waiting, reason }]
  }

  entry = entries[step.entry]
  (some(was), some(now)) = (entry.original, entry.current) else panic("only an old task waited")
  (some(before), some(span)) = (was.span, now.span) else panic("only a task with dates waited")
  awaited = original_drivers(entries, step.entry)
  links = now.links_by_task()
  kept = awaited.first_where(driver => is_kept(entries, entry, links, driver))
  named = kept else restored.costliest(entries, step.entry, awaited)
  ready = restored.ready_time(entries, was, named)
  if kept is not none and not (ready is some(known) and known <= span.start) {
    panic("a task starts no earlier than its links and its date allow")
  }

  // The removed tasks' days are part of this cost, so they aren't counted again.
  cost = restored.cost(entries, step, named)
  by_removal = step.removed_days()
  gained = -step.waiting - by_removal
  by_easing = (cost - by_removal).clamp(0, gained)
  by_path = (before.start - (span.start + cost)).clamp(0, gained - by_easing)
  by_slack = gained - by_easing - by_path

  var shares = List<Share>()
  if by_easing > 0 {
    shares.push(Share { days_lost: -by_easing, reason: easing_of(links, named) })
  }

  if by_path > 0 {
    :link(link) = named else panic("only a link has a path behind it")
    is_overtaken =
      kept is not none and not holds_until(entries, :current, links[link.task], span.start)
    reason: Reason = if is_overtaken { :overtaken(link) } else { :shortened(link) }
    shares.push(Share { days_lost: -by_path, reason })
  }

  if by_slack > 0 {
    shares.push(Share { days_lost: -by_slack, reason: :slack(named) })
  }

  shares
}

// Whether a task's original driver is still there, and hasn't been eased. `links` are its current
// ones.
fn is_kept(entries: [Entry], entry: Entry, links: Map<Size, Link>, driver: Driver) -> Bool {
  match driver {
    :link(was) => {
      link = links.get(was.task) else return false
      earlier = entries[was.task].current?.span
      (ready_by(link, earlier) else 0) >= (ready_by(was, earlier) else 0)
    }
    :date => entry.current?.release is some(time) and time >= (entry.original?.release else 0)
    :project_start => true
  }
}

// What became of an original driver that wasn't kept.
fn easing_of(links: Map<Size, Link>, driver: Driver) -> Reason {
  match driver {
    :link(was) => if links.get(was.task) is some(now) {
      :link_changed(was, now)
    } else {
      :dropped(was)
    }
    :date => :date_changed
    :project_start => panic("the project's start never moves")
  }
}

// The rest of this file has the terms that the claims of `shares_of_waiting` use.

// Whether the two plans bear out a reason for less waiting.
spec fn is_borne_out(entries: [Entry], at: Int, reason: Reason) -> Bool {
  entry = entries.get(at) else return false
  (some(was), some(now)) = (entry.original, entry.current) else return false
  is_none_left = not (held_up(entries, :date, at) and still_holds(entries, was, now, :date))
    and every link in was.after {
      not (held_up(entries, :link(link), at) and still_holds(entries, was, now, :link(link)))
    }

  match reason {
    :lag(_) | :new_link | :new_date => false
    :slack(driver) => held_up(entries, driver, at)
    :date_changed => held_up(entries, :date, at) and is_none_left
    :overtaken(link) => held_up(entries, :link(link), at)
      and now.link_to(link.task) is some(kept)
      and not determines(entries, :link(kept), at)
    :shortened(link) => held_up(entries, :link(link), at)
      and (is_none_left
        or (now.link_to(link.task) is some(kept) and determines(entries, :link(kept), at)))
    :dropped(link) =>
      held_up(entries, :link(link), at) and now.link_to(link.task) is none and is_none_left
    :link_changed(link, eased) =>
      held_up(entries, :link(link), at) and now.link_to(link.task) == eased and is_none_left
  }
}

// Whether a reason can have given as many days as it's credited with.
spec fn is_worth(entries: [Entry], step: Step, reason: Reason, gained: Int) -> Bool {
  entry = entries.get(step.entry) else return false
  (some(was), some(now)) = (entry.original?.span, entry.current?.span) else return false

  match reason {
    :lag(_) | :new_link | :new_date => false
    // What it now waits for lets it start at least that much later than it did.
    :slack(_) => gained <= now.start - (was.start + step.waiting)
    // The named task is at least that much earlier, and this one starts that much earlier too.
    :overtaken(link) | :shortened(link) => gained <= was.start - now.start
      and (entries.get(link.task)?.current is none
        or (allows_now(entries, link) is some(ready) and gained <= was.start - ready))
    // With the date or the link back as it was, the task would start at least that much later.
    :date_changed => gained <= was.start - now.start
    :dropped(link) | :link_changed(link, _) => if allows_now(entries, link) is some(ready) {
      gained <= ready - now.start
    } else {
      true
    }
  }
}

// Whether a task's original driver is still there, and hasn't been eased.
spec fn still_holds(entries: [Entry], was: Version, now: Version, driver: Driver) -> Bool {
  match driver {
    :link(former) => now.link_to(former.task) is some(link)
      and (allows_now(entries, link) else 0) >= (allows_now(entries, former) else 0)
    :date => now.release is some(time) and time >= (was.release else 0)
    :project_start => true
  }
}

// When a link would let its task start in the current plan. This is none if its predecessor was
// removed, or a circle holds that up.
spec fn allows_now(entries: [Entry], link: Link) -> Int? {
  span = try entries.get(link.task)?.current?.span
  link.allows_from(span.start, span.end)
}
