// A restaurant's request for a longer interval, on its way through the city's staff.
//
// Here `blockages` are always the ids of the recent ones that the request's trap drains through.
import time { Date }
import ./buildup { Evidence }
import ./trial { Exception }
import ./units { Interval }

pub type Outcome = open | withdrawn | denied | granted

// `cleared` has the blockages that an engineer has reviewed for this request.
pub data ExceptionRequest {
  trap: Text,
  asked_days: Interval,
  recommended_days: Interval? = none,
  cleared: List<Text> = [],
  outcome: Outcome = :open,
}

pub type Stage =
  | awaiting_inspector
  | awaiting_engineer
  | awaiting_supervisor
  | withdrawn
  | denied
  | granted

// The stage isn't stored, since a new blockage sends a request back to the engineer, and one that
// grows old lets it through.
pub fn ExceptionRequest.stage(self, blockages: [Text]) -> Stage {
  claim (result == :awaiting_engineer)
    == (@outcome == :open
      and @recommended_days is not none
      and any id in blockages { not @cleared.has(id) })
  claim (result == :awaiting_supervisor)
    == (@outcome == :open
      and @recommended_days is not none
      and every id in blockages { @cleared.has(id) })

  match @outcome {
    :open if @recommended_days is none => :awaiting_inspector
    :open => if @unreviewed(blockages).is_empty() {
      :awaiting_supervisor
    } else {
      :awaiting_engineer
    }
    :withdrawn => :withdrawn
    :denied => :denied
    :granted => :granted
  }
}

pub fn ExceptionRequest.unreviewed(self, blockages: [Text]) -> List<Text> {
  claim every id: Text {
    result.has(id) == (blockages.has(id) and not @cleared.has(id))
  }

  cleared = Set.of(@cleared)
  blockages.filter(id => not cleared.has(id))
}

pub table Refusal         | message: Literal {
  closed                  | "the request is closed"
  already_recommended     | "an inspector has already recommended an interval"
  needs_recommendation    | "an inspector has to recommend an interval first"
  needs_review            | "an engineer has to review a recent blockage first"
  nothing_to_review       | "each blockage has to be one that the request is waiting on"
  not_longer              | "the trap's interval is already that long"
  longer_than_asked       | "that's longer than the restaurant asked for"
  longer_than_recommended | "that's longer than the inspector recommended"
  too_little_evidence     | "the trap has too few recent clear periods that ended within the limit"
  unsupported             | "the trap would pass the limit sooner at its fastest credible rate"
  overdue                 | "the trap is overdue for a cleaning"
}

fn ExceptionRequest.check_open(self) {
  if @outcome != :open { fail Refusal.closed }
}

pub fn ExceptionRequest.withdraw(edit self) {
  @check_open()
  @outcome = :withdrawn
}

pub fn ExceptionRequest.deny(edit self) {
  @check_open()
  @outcome = :denied
}

// An exception has to be longer than `current_days`, which is the interval that the trap has now.
pub fn check_longer(days: Interval, current_days: Interval) {
  if days <= current_days { fail Refusal.not_longer }
}

fn check_supported(days: Interval, evidence: Evidence, today: Date) {
  supportable = evidence.supportable_days(today) else fail Refusal.too_little_evidence
  if days > supportable { fail Refusal.unsupported }
}

pub fn ExceptionRequest.recommend(
  edit self,
  days: Interval,
  current_days: Interval,
  evidence: Evidence,
  today: Date,
) {
  claim if succeeds {
    @recommended_days == days and days <= @asked_days and evidence.is_safe_for(days)
  }

  claim succeeds
    == (@outcome == :open
      and old @recommended_days is none
      and current_days < days <= @asked_days
      and evidence.is_enough(today)
      and evidence.is_safe_for(days))

  claim self
    == if succeeds { ExceptionRequest { ..old self, recommended_days: days } } else { old self }

  @check_open()
  if @recommended_days is not none { fail Refusal.already_recommended }
  check_longer(days, current_days)
  if days > @asked_days { fail Refusal.longer_than_asked }
  check_supported(days, evidence, today)
  @recommended_days = days
}

// The engineer names the blockages that they `reviewed`, so that one which was reported meanwhile
// isn't cleared unseen.
pub fn ExceptionRequest.clear(edit self, reviewed: [Text], blockages: [Text]) {
  claim succeeds
    == (@outcome == :open
      and @recommended_days is not none
      and reviewed.size > 0
      and every id in reviewed { blockages.has(id) and not (old @cleared).has(id) })

  claim if succeeds { @cleared == old @cleared + reviewed } else { @cleared == old @cleared }
  claim self == ExceptionRequest { ..old self, cleared: @cleared }

  @check_open()
  if @recommended_days is none { fail Refusal.needs_recommendation }
  if reviewed.is_empty() or not Set.of(@unreviewed(blockages)).has_all(Set.of(reviewed)) {
    fail Refusal.nothing_to_review
  }

  @cleared.extend(reviewed)
}

// What's known on the day of a decision, which may be more than the inspector knew.
pub data Facts {
  today: Date,
  current_days: Interval,
  is_overdue: Bool,
  evidence: Evidence,
  blockages: List<Text>,
}

// `id` is this request's.
pub fn ExceptionRequest.grant(edit self, id: Str, days: Interval, facts: Facts) -> Exception {
  claim succeeds
    == (old @outcome == :open
      and @recommended_days is some(recommended)
      and facts.current_days < days <= recommended
      and (every blockage in facts.blockages { @cleared.has(blockage) })
      and facts.evidence.is_enough(facts.today)
      and facts.evidence.is_safe_for(days)
      and not facts.is_overdue)

  claim if succeeds {
    result == Exception {
      request: id,
      days,
      granted_on: facts.today,
      status: :trial,
      previous_days: facts.current_days,
    }
  }

  claim self == if succeeds { ExceptionRequest { ..old self, outcome: :granted } } else { old self }

  @check_open()
  recommended_days = @recommended_days else fail Refusal.needs_recommendation
  if @stage(facts.blockages) == :awaiting_engineer { fail Refusal.needs_review }
  check_longer(days, facts.current_days)
  if days > recommended_days { fail Refusal.longer_than_recommended }
  check_supported(days, facts.evidence, facts.today)
  if facts.is_overdue { fail Refusal.overdue }
  @outcome = :granted
  Exception { request: id, days, granted_on: facts.today, previous_days: facts.current_days }
}
