// What's due for the issues that a subscription is short of, and when a refund asks for too much.
import json { Json }
import sql { Row }
import ./fields { Amount, Money }
import ./issues { Issues, Volumes }
import ./tally

// A refund is open while it's `sent`.
pub type Status = sent | credited | withdrawn
pub Status is Json
pub Status is Row

// What a subscription paid, and how much of that has been credited on its refunds.
pub data Payment is Row { price: Money, pays_for: json.AsText<Volumes>?, refunded: Money }

pub fn Payment.short(self, issues: Issues) -> Size {
  tally.difference(@pays_for?.value, issues).short
}

pub fn Payment.due(self, issues: Issues) -> Amount {
  // It's the short issues' share of the price, less what has been refunded.
  claim if @pays_for is some(volumes) {
    result == max(tally.share_of(@price, @short(issues), volumes.value.issues) - @refunded, 0)
  }

  // Nothing is due by date or for a full volume, and never more than is left of the price.
  claim if @pays_for is none or @short(issues) == 0 { result == 0 }
  claim result >= 0 and (result == 0 or result + @refunded <= @price)

  volumes = @pays_for?.value else return 0
  max(tally.share_of(@price, @short(issues), volumes.issues) - @refunded, 0)
}

pub data OpenRefund is Row { id: Int, asked: Money, payment: Payment }

// Returns the ids of those to withdraw. `issues` is all of their title's.
pub fn asking_too_much(open: [OpenRefund], issues: Issues) -> List<Int> {
  claim every refund in open {
    result.has(refund.id) or refund.asked <= refund.payment.due(issues)
  }

  claim every id in result {
    any refund in open {
      refund.id == id and refund.payment.due(issues) < refund.asked
    }
  }

  open.filter(refund => refund.asked > refund.payment.due(issues)).map(refund => refund.id)
}
