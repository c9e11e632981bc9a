// Makes the raises that a watched process is due, and keeps its tracks in step with the kernel.
part of watched

pub fn Watched.raise_limits(edit self, rules: Policy) {
  // These save the same claims on `main` and `watch` a long search.
  claim before Policy.decide(asked, _, _) { asked == rules }
  claim before raising.apply(_, raise) { rules.allowance.covers(raise) }
  claim before raising.apply(_, _) { io.write_stdout never failed }
  claim if succeeds { io.write_stdout never failed }

  // A raise is the one that these rules have just chosen, from this process's own forecast.
  claim before Watched.carry_out(target, raise, cause) {
    target.process == (old self).process
      and last Policy.decide(rules, subject, all) returned :raise(chosen, promised)
      and chosen == raise
      and promised == cause
      and identical(subject, target.tracks[Int(raise.resource)].forecast())
      and identical(all, target.tracks.map(track => track.forecast()))
  }

  // Each limit that has an allowance is considered, and each raise that's chosen is tried.
  claim if succeeds and @state is :running {
    every resource in Resource.all {
      rules.allowance.of(resource) is none or was_considered(resource)
    }
  }

  claim after Policy.decide returned :raise(raise, _) { Watched.carry_out(_, raise) called }

  // The next forecasts will use the limits that the kernel was left with.
  claim every raising.apply(_, raise) returned outcome { @follows(raise, outcome) }
  claim @keeps_other_tracks(old self)

  // Fitting trends is most of a round's work, so it's skipped if nothing could come of it.
  if Resource.all.all(resource => rules.allowance.of(resource) is none) { return }

  var forecasts = @tracks.map(track => track.forecast())
  for next, resource in Resource.all {
    invariant forecasts.size == @tracks.size
    invariant every at, track in @tracks { identical(forecasts[at], track.forecast()) }
    invariant every raising.apply(_, raise) returned outcome {
      Int(raise.resource) < next and @follows(raise, outcome)
    }

    invariant @keeps_other_tracks(old self)
    invariant every done in Resource.all { Int(done) >= next or was_considered(done) }

    if @state is not :running { return }
    why: Reason? = match rules.decide(forecasts[Int(resource)], forecasts) {
      :leave => none
      :hold(obstacle) => :obstacle(obstacle)
      :raise(raise, cause) => {
        prove raise.resource == resource and Int(resource) == next
        spec tracks_before = @tracks
        refusal = @carry_out(raise, cause)

        // The other tracks are as they were, so their forecasts are still good.
        prove every at, track in @tracks {
          if at != next { identical(track, tracks_before[at]) }
        }

        prove every at, track in @tracks {
          if at != next { identical(forecasts[at], track.forecast()) }
        }

        // That may have changed the limit, or found it changed, and the next decision has to know.
        forecasts[Int(resource)] = @tracks[Int(resource)].forecast()
        refusal
      }
    }

    @note_holdup(resource, why)
  }
}

// Records why a limit wasn't raised in this round, and announces a refusal that's news.
fn Watched.note_holdup(edit self, resource: Resource, why: Reason?) {
  if why is some(reason) and @holdups.is_new_refusal(resource, reason) {
    @announce(news.refusal_text(resource, reason))
  }

  @holdups.set_reason(resource, why)
}

spec fn was_considered(resource: Resource) -> Bool {
  any Policy.decide(_, subject, _) returned _ { subject.gauge.resource == resource }
}

// Whether a raise's track has the limit that the raise ended with.
spec fn Watched.follows(self, raise: Raise, outcome: Outcome) -> Bool {
  @tracks[Int(raise.resource)].gauge.limit == match outcome {
    :raised => Limit { ..raise.from, soft: raise.soft }
    :changed(limit) => limit
    :not_restored(_, ours) => ours
  }
}

// Whether all that has changed in the tracks is limits on which the kernel has just reported.
spec fn Watched.keeps_other_tracks(self, before: Watched) -> Bool {
  every at, track in @tracks {
    earlier = before.tracks[at]
    track.samples == earlier.samples
      and track.gauge == Gauge { ..earlier.gauge, limit: track.gauge.limit }
      and (track.gauge.limit == earlier.gauge.limit
        or any raising.apply(_, raise) returned _ { Int(raise.resource) == at })
  }
}

// Returns the kernel's reason, if it refuses.
fn Watched.carry_out(edit self, raise: Raise, cause: Cause) -> Reason? {
  claim before raising.apply(process, asked) { process == (old self).process and asked == raise }
  claim raising.apply.calls.size == 1

  // A raise is announced if it was made, and only then. So is one that couldn't be taken back.
  claim after raising.apply returned :raised {
    Watched.announce(_, news.raise_text(raise, cause)) called
  }

  claim before news.raise_text(_, _) { raising.apply returned :raised }
  claim after raising.apply returned :not_restored(theirs, _) {
    Watched.announce(_, news.warning_text(raise.resource, theirs)) called
  }

  claim every raising.apply returned outcome { @follows(raise, outcome) }
  claim @keeps_other_tracks(old self)
  claim every at, track in @tracks {
    if at != Int(raise.resource) { identical(track, (old @tracks)[at]) }
  }

  resource = raise.resource
  outcome = raising.apply(@process, raise) catch e {
    match e {
      ReadError(failure) => @notice_failure(failure)
      Refusal(:gone) => @notice_failure(:gone)
      Refusal(:denied) => return :denied
      Refusal(:other(errno)) => return :system_error(errno)
    }

    return none
  }

  match outcome {
    :raised => {
      @tracks[Int(resource)].set_limit(Limit { ..raise.from, soft: raise.soft })
      @announce(news.raise_text(raise, cause))
    }
    :changed(limit) => @notice_limit(resource, limit)
    :not_restored(theirs, ours) => {
      @tracks[Int(resource)].set_limit(ours)
      @announce(news.warning_text(resource, theirs))
    }
  }

  none
}
