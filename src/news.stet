// Words the news about a process.
import printf
import ./holdups { Reason }
import ./limits { Limit, Resource, warning_seconds }
import ./policy { Cause, Gain, Obstacle, Raise }
import ./procfs { Pid }
import ./units { amount_text, duration_text, exact_limit_text, moment_text }

// A process chooses its own name, so that mustn't be able to start another line.
pub fn line(now: Moment, pid: Pid, name: Str, text: Str) -> Text {
  printf.replace_control_chars("{moment_text(now)} {pid} ({name}) {text}")
}

pub fn change_text(resource: Resource, before: Limit, after: Limit) -> Text {
  change = "from {pair_text(resource, before)} to {pair_text(resource, after)}"
  "{resource.title}: someone else changed the limit {change}"
}

fn pair_text(resource: Resource, limit: Limit) -> Text {
  "{exact_limit_text(resource, limit.soft)} (hard {exact_limit_text(resource, limit.hard)})"
}

pub fn raise_text(raise: Raise, cause: Cause) -> Text {
  from = exact_limit_text(raise.resource, raise.from.soft)
  to = exact_limit_text(raise.resource, raise.soft)
  change = "{raise.resource.title}: raised the soft limit from {from} to {to}"
  match cause {
    :trend(gain) => change + gain_text(gain)
    :low(relief) => {
      had = free_text(raise.resource, relief.before)
      has = free_text(raise.resource, relief.after)
      "{change} to keep {relief.share}% free (it had {had} free, and now has {has})"
        + (relief.gain.map(gain => gain_text(gain)) else "")
    }
  }
}

fn gain_text(gain: Gain) -> Text {
  cut = if gain.cut_short_by is some(other) { " before {other.title} runs out" } else { "" }
  ", which bought {duration_text(gain.bought)}{cut} "
    + "(it had {duration_text(gain.before)} left, and now has {duration_text(gain.after)})"
}

fn free_text(resource: Resource, free: i128) -> Text {
  amount_text(resource, resource.in_limit_units(F64(free)))
}

pub fn warning_text(resource: Resource, theirs: Limit) -> Text {
  "{resource.title}: WARNING: a raise replaced the limit {pair_text(resource, theirs)} that "
    + "someone else had just set, and the kernel refused to put it back"
}

pub fn refusal_text(resource: Resource, reason: Reason) -> Text {
  "{resource.title}: couldn't raise the limit: {reason_text(reason)}"
}

pub fn reason_text(reason: Reason) -> Text {
  match reason {
    :obstacle(obstacle) => obstacle_text(obstacle)
    :denied => "permission denied"
    :system_error(errno) => "system error {errno}"
    :just_changed => "it has only just changed, and awaits the next reading"
  }
}

pub fn obstacle_text(obstacle: Obstacle) -> Text {
  match obstacle {
    :hard_limit => "it's at the hard limit"
    :warning => "it's within {warning_seconds}s of the hard limit, and SIGXCPU has to come first"
    :no_allowance => "there's no allowance for it"
    :allowance => "the allowance is used up"
    :too_little(Gain { cut_short_by: some(other), .. }) => "{other.title} would run out anyway"
    :too_little(gain) => "it would buy only {duration_text(gain.bought)}"
    :few_readings => "the raise awaits more readings"
  }
}
