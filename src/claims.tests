import ./issues { Receipt }
import ./samples { no, on }
import ./shelf { Timing }

// Today is day 0, to begin with.
fn day(number: Int) -> Date { on("2027-01-07").plus_days(number) else panic("it's a date") }

// Number 1 is the claimed issue, which has no date while it's dropped. Number 2 is the later one.
data World { date: Int?, has_later: Bool, delay: Size, today: Int }

fn World.shelf(self) -> Shelf {
  var all = Issues()
  if @date is some(date) {
    all[no(1)] = Issue { subscription_id: 1, published_on: day(date) }
  }

  if @has_later {
    receipt = Receipt { arrival_id: 1, received_on: day(0) }
    all[no(2)] = Issue { subscription_id: 1, published_on: day(0), receipt }
  }

  Shelf(all, Timing { usual_delay_days: @delay, claim_window_days: 3650 }, day(@today))
}

type Small = Int where 0 <= it <= 6
type Step = redate(Small) | drop | set_delay(Small) | wait | check_in_or_take_back

fn World.after(self, step: Step) -> World {
  match step {
    :redate(n) => World { ..self, date: 20 * n - 80 }
    :drop => World { ..self, date: none }
    :set_delay(n) => World { ..self, delay: 30 * n }
    :wait => World { ..self, today: @today + 10 }
    :check_in_or_take_back => World { ..self, has_later: not @has_later }
  }
}

// The twin claim has the same history, but no later issue is ever checked in.
fn expect_no_trace(steps: [Step]) {
  var world = World { date: -40, has_later: false, delay: 0, today: 0 }
  var ours = Claim {
    id: 1,
    status: :sent,
    grounds: grounds_for(world.shelf(), no(1)) else panic("it's overdue"),
    sent_on: day(0),
    promised_on: none,
    is_void: false,
    moved_from: none,
    redated_to: none,
  }

  var twin = ours
  for step in steps {
    before = world.shelf().issues.get(no(1))
    world = world.after(step)
    ours = ours.reviewed(world.shelf(), no(1), before)
    twin = twin.reviewed(World { ..world, has_later: false }.shelf(), no(1), before)

    // Once its issue is overdue, an open claim has a cause of its own.
    if ours.status == :sent
        and twin.status == :withdrawn
        and world.date is some(date)
        and world.today - date > world.delay + 14 {
      twin = Claim { ..twin, status: :sent, moved_from: none }
    }

    if twin.status == :sent or not world.has_later { expect ours.status == twin.status }
    if ours.is_void { return }
  }
}

test "a check-in that's taken back leaves an overdue claim as it would have been" (steps: [Step]) {
  expect_no_trace(steps)
}

test "that holds of any four corrections that are made while it stands" {
  var steps: List<Step> = [:check_in_or_take_back]
  for _ in 0..4 {
    steps.push(
      each(
        Step.redate(1),
        Step.redate(2),
        Step.redate(3),
        Step.redate(6),
        Step.drop,
        Step.set_delay(0),
        Step.set_delay(6),
      )
    )
  }

  expect_no_trace(steps + [:check_in_or_take_back, :set_delay(6), :redate(3)])
}
