// What the database refuses, whoever asks.
import keys { KeyChecks }
import sql
import server/scenarios
import /src/main { fake_keys }
import ./helpers/clients { add_agency, add_agent }
import ./helpers/readings { claim_states, is_refused, refund_states }
import ./helpers/requests {
  ask_refund, cease, check_in, credit, credit_refund, send_for, subscribe, take_back_refund,
}
import ./helpers/set_ups { with_half_a_volume, with_monthly, with_volume_paid_for }

with scenarios
with Keys, KeyChecks = fake_keys()

test "the database guards claims and credits from a statement that no route would send" {
  with_monthly(() => {
    _ = subscribe("2028-01-01", "2028-12-31", add_agency("Fromager"))
    _ = check_in([4])
    expect credit(add_agent("omar", 1), send_for(1)).status() == 200 and send_for(2) == 2
    expect claim_states() == "1 credited, 2 sent, 3 draft"

    refused: List<Sql> = [
      "delete from claim where number = 1",
      "delete from claim where number = 2",
      "update claim set credited_on = credited_on - 1 where number = 1",
      "update claim set status = 'sent', credit = null where number = 1",
      "update claim set status = 'withdrawn', credit = null, credited_on = null where number = 1",
      "update claim set status = 'draft', sent_on = null where number = 2",
      "update claim set sent_on = sent_on - 1 where number = 2",
      "update claim set subscription_id = 2 where number = 2",
      "update claim set volume = 13 where number = 2",
      "update claim set number = 9 where number = 2",
      "update claim set published_on = published_on + 1 where number = 2",
      "update claim set deadline = deadline + 1 where number = 2",
      "update claim set reason = 'overdue' where number = 2",
      "update claim set status = 'replacement_promised' where number = 2",
      "update claim set status = 'credited' where number = 2",
      "update claim set status = 'credited', credit = 110000.01 where number = 2",
      "update claim set is_void = true where number = 2",
      "update claim set status = 'sent' where number = 3",
      "update claim set sent_on = deadline where number = 3",
      "update claim set status = 'sent', sent_on = deadline + 1 where number = 3",
      "update claim set number = 1 where number = 3",
      "update subscription set agency_id = 2 where id = 1",
      "update subscription set currency = 'EUR' where id = 1",
      "update subscription set price = 9999.99 where id = 1",
      "update subscription set ends_on = '2028-01-01' where id = 1",
    ]

    for statement in refused { expect is_refused(statement) }

    allowed: List<Sql> = [
      "update claim set status = 'credited', credit = 110000 where number = 2",
      "update claim set status = 'sent', sent_on = deadline where number = 3",
      "update subscription set agency_id = 1, currency = 'EUR' where id = 2",
    ]

    for statement in allowed { expect not is_refused(statement) }
  })
}

test "the database guards refunds from a statement that no route would send" {
  with_volume_paid_for(() => {
    omar = add_agent("omar", 1)
    _ = add_agency("Fromager")
    cease("2025-12-31")
    _ = (ask_refund(), credit_refund(omar, 1), ask_refund(), credit_refund(omar, 2))
    _ = take_back_refund(2)
    expect is_refused("update refund set status = 'sent' where id = 2")
    _ = ask_refund()
    expect refund_states() == "credited 120000.00, withdrawn 110000.00, sent 110000.00"

    refused: List<Sql> = [
      "delete from refund where id = 2",
      "update refund set credit = 1 where id = 1",
      "update refund set status = 'withdrawn' where id = 1",
      "update refund set status = 'credited', credit = 1, credited_on = sent_on where id = 2",
      "update refund set status = 'credited', credit = 110000.01, credited_on = sent_on where id = 3",
      "update refund set asked = 1 where id = 3",
      "update refund set short = 1 where id = 3",
      "update refund set sent_on = sent_on - 1 where id = 3",
      "insert into refund select 4, 1, 1, 'sent', sent_on, 1, 1 from refund where id = 3",
      "update subscription set agency_id = 2",
      "update subscription set currency = 'EUR'",
      "update subscription set price = 9999.99",
      "delete from subscription",
    ]

    for statement in refused { expect is_refused(statement) }

    expect not is_refused(
      "update refund set status = 'credited', credit = 110000, credited_on = sent_on where id = 3"
    )
  })
}

test "the database lets no statement erase a note" {
  with_half_a_volume(() => {
    _ = send_for(7)
    cease("2026-07-31")
    expect ask_refund().status() == 201
    tables: List<Sql> = ["claim", "refund"]
    for name in tables {
      expect not is_refused("update {name} set agent_note = 'CN-17' where status = 'sent'")
      expect not is_refused("update {name} set agent_note = 'CN-18' where status = 'sent'")
      expect is_refused("update {name} set agent_note = null where status = 'sent'")
    }
  })
}
