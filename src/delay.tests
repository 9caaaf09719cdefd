import ./issues { Issue, Receipt }
import ./samples { no, on }

fn after(days: Int) -> Date { on("2020-01-01").plus_days(days) else panic("it's in range") }

// Issues come out every 100 days, and each arrives by itself.
fn with_delays(delays: [Int]) -> Issues {
  var issues = Issues()
  for at, days in delays {
    receipt = Receipt { arrival_id: at, received_on: after(at * 100 + days) }
    issues[no(at)] = Issue { subscription_id: 1, published_on: after(at * 100), receipt }
  }

  issues
}

// Each arrival covers just the issues that have its receipt.
fn learned(issues: Issues) -> Int? {
  var arrivals = Map<Int, Arrival>()
  for numbering, issue in issues {
    Receipt { arrival_id: id, received_on } = issue.receipt else continue
    arrivals.get_or_insert(id, Arrival { id, received_on, covers: [] }).covers.push(numbering)
  }

  learn(arrivals.values(), issues)
}

expect learned(with_delays([40, 50])) is none
expect learned(with_delays([40, 400, 45])) == 45
expect learned(with_delays([40, 60, 50, 70])) == 60
expect learned(with_delays([-9, -5, 3])) == 0
expect learned(with_delays(List.filled(20, 90) + List.filled(7, 10))) == 10
expect learned(with_delays(List.filled(20, 90) + List.filled(6, 10))) == 90

test "a combined issue counts once, from its last number" {
  var issues = with_delays([10, 90, 50])
  issues[no(9, volume: 11)] = Issue { ..issues[no(0)], published_on: after(-100) }
  expect learned(issues) == 50
}
