// The route that takes back a batch of forecasts. The batch's own rows stay as they were sent.
import error
import json { Json }
import server/http { Request, Response }
import server/verbs { Verbs }
import ./access { Forecaster }
import ./query { NoQuery }
import ./state { database, State }

pub fn add_routes(edit router: http.Router<Text>) {
  router.write("POST /batches/:batch/withdraw", post)
}

data Withdrawal is Json { batch: Int, withdrawn_at: Moment }

// `batch` is text, so that a number that's too large for an Int is unknown like any other.
fn post(
  forecaster: Forecaster,
  request: Request,
  _: NoQuery,
  batch: Str,
  body: http.Body,
) -> Response {
  if not says_nothing(body) {
    fail error.bad_request("A batch is withdrawn whole, so send no body.", code: "unexpected_body")
  }

  number = batch.to_int() else fail unknown_batch()
  database.write(request, forecaster.caller, (state, tx) => {
    http.json_of(200, withdraw(edit state, number, tx.user_id, tx.now))
  })
}

data EmptyObject is Json {}

fn says_nothing(body: http.Body) -> Bool {
  if body.bytes.is_empty() { return true }
  _ = json.decode_strict<EmptyObject>(body.bytes) catch _ { return false }
  true
}

// A withdrawal is kept however late it is. Whether it counts is decided when a week is scored.
fn withdraw(edit state: State, batch: Int, caller: Str, now: Moment) -> Withdrawal {
  // Its sender always can, and nobody else.
  claim succeeds == ((old state).senders.row(batch) == caller)

  // It's saved at the time that the reply gives, and no other batch is withdrawn.
  claim if succeeds {
    result.batch == batch and state.withdrawals.row(batch) == result.withdrawn_at
  }

  claim state.withdrawals.differs_only_at(old state.withdrawals, batch)

  // A refusal withdraws nothing.
  claim if fails { identical(state, old state) }

  // Asking again changes nothing.
  claim if (old state).withdrawals.row(batch) is not none { identical(state, old state) }

  sender = state.senders.get(batch) else fail unknown_batch()
  if sender != caller {
    fail error.new(403, "Someone else sent that batch.", code: "not_your_batch")
  }

  if state.withdrawals.get(batch) is some(withdrawn_at) {
    return Withdrawal { batch, withdrawn_at }
  }

  withdrawn_at = state.stamp(now)
  state.withdrawals.insert(batch, withdrawn_at)
  Withdrawal { batch, withdrawn_at }
}

fn unknown_batch() -> error.Error {
  error.new(404, "There's no such batch to withdraw.", code: "unknown_batch")
}
