// The agents' side of claims and refunds: they see what was sent to their agency, and answer it.
import error
import json { Json }
import server/db { Page, Tx }
import server/http
import server/verbs { Verbs }
import ./access { Agent, ClaimView, RefundView }
import ./claiming { Filter }
import ./claims { Status }
import ./fields { Money, Note, Paging }
import ./refunding
import ./refunds

pub fn add_routes(edit router: http.Router<Text>) {
  router.read("GET /agency/claims", list_claims)
  router.change("POST /agency/claims/:id/replacement", promise_replacement)
  router.change("POST /agency/claims/:id/credit", give_credit)
  router.read("GET /agency/refunds", list_refunds)
  router.change("POST /agency/refunds/:id/credit", credit_refund)
}

fn list_claims(agent: Agent, filter: Filter, paging: Paging) -> Page<ClaimView> {
  claiming.page_of(agent.claim_views(), filter, paging)
}

fn find_claim(agent: Agent, edit tx: Tx, id: Int) -> ClaimView {
  error.found(tx.find<ClaimView>(agent.claim_views(), id))
}

fn not_open(status: Status) -> error.Error {
  error.conflict("A claim whose status is {status} can't get that answer.", code: "not_open")
}

data Replacement is Json { note: Note? = none }

// The claim stays open until the replacement is checked in.
fn promise_replacement(agent: Agent, edit tx: Tx, id: Int, answer: Replacement) -> ClaimView {
  status = find_claim(agent, edit tx, id).status
  if status != :sent { fail not_open(status) }
  tx.must_change("""
    update {agent.claims()}
    set status = {Status.replacement_promised}, promised_on = {fields.today()},
      agent_note = coalesce({answer.note}, agent_note)
    where id = {id}
    """)

  find_claim(agent, edit tx, id)
}

type CreditAmount = Money where it > 0, "must be more than 0"
data Credit is Json { amount: CreditAmount, note: Note? = none }

// A credit may follow a replacement that never came. The rule all_credits_within_price limits it.
fn give_credit(agent: Agent, edit tx: Tx, id: Int, answer: Credit) -> ClaimView {
  status = find_claim(agent, edit tx, id).status
  if status is not :sent | :replacement_promised { fail not_open(status) }
  tx.must_change("""
    update {agent.claims()}
    set status = {Status.credited}, credited_on = {fields.today()}, credit = {answer.amount},
      agent_note = coalesce({answer.note}, agent_note)
    where id = {id}
    """)

  find_claim(agent, edit tx, id)
}

fn list_refunds(agent: Agent, filter: refunding.Filter, paging: Paging) -> Page<RefundView> {
  refunding.page_of(agent.refund_views(), filter, paging)
}

fn find_refund(agent: Agent, edit tx: Tx, id: Int) -> RefundView {
  error.found(tx.find<RefundView>(agent.refund_views(), id))
}

// It needn't match what was asked, but the same rule limits it.
fn credit_refund(agent: Agent, edit tx: Tx, id: Int, answer: Credit) -> RefundView {
  status = find_refund(agent, edit tx, id).status
  if status != :sent {
    fail error.conflict("A refund whose status is {status} can't be credited.", code: "not_open")
  }

  tx.must_change("""
    update {agent.refunds()}
    set status = {refunds.Status.credited}, credited_on = {fields.today()}, credit = {answer.amount},
      agent_note = coalesce({answer.note}, agent_note)
    where id = {id}
    """)

  find_refund(agent, edit tx, id)
}
