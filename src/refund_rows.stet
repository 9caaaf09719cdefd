// Loads what subscriptions have paid and been refunded, and withdraws refunds.
import sql { Row }
import server/db { Tx }
import ./access { Records }
import ./refunds { OpenRefund }

pub data PaymentRow is Row { subscription_id: Int, payment: refunds.Payment }

pub fn payments(records: Records) -> sql.Rows<PaymentRow> {
  """
    select id as subscription_id, price, pays_for, coalesce(
      (select sum(credit) from {records.refunds()} where subscription_id = subscription.id), 0) as refunded
    from {records.subscriptions()}
    """
}

pub fn open_refunds(records: Records, edit tx: Tx, title_id: Int) -> List<OpenRefund> {
  tx.all<OpenRefund>("""
    select * from {records.refunds()} join {payments(records)} using (subscription_id)
    where title_id = {title_id} and status = {refunds.Status.sent}
    """)
}

pub fn withdraw_refunds(records: Records, edit tx: Tx, ids: [Int]) {
  if ids.is_empty() { return }
  tx.execute(
    "update {records.refunds()} set status = {refunds.Status.withdrawn} where id = any({ids})"
  )
}
