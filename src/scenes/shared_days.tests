// Several haulers record the same trap on the same day.
import server/scenarios
import ./helpers { days_ago, on_trial }

with scenarios

test "a true reading revokes a trial, whatever another hauler recorded for that day" {
  received: Int? = each(some(0), some(1_000), none)
  on_trial(start => {
    town = start.after_days(10)
    first = town.with_rival_hauler().record(0, 20).text_at("id")
    if received is some(liters) { expect town.receive(first, liters).status() == 200 }

    second = town.record(0, 400)
    expect second.status() == 201
    expect town.standing() == ("trial", 90)
    expect town.doubtful_cleanings() == if received == 1_000 { [] } else { [days_ago(0)] }

    expect town.receive(second.text_at("id")).status() == 200
    expect town.standing() == ("revoked", 30)
    expect town.assessment().text_at("exception.reason") == "faster_buildup"
    expect town.assessment().int_at("supportable_days") == 6
    expect town.doubtful_cleanings() == []
  })
}
