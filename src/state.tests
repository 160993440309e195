// These tests break each rule in `State.rules` on purpose, which the commands never do.

import ./parties { Status }
import ./services

const deadline = Moment.epoch() + 10h

// Returns whether the rules let a party with this status be edited so, at this time.
fn is_allowed(status: Status, now: Moment, make_edit: fn(edit Party)) -> Bool {
  var before = State.new()
  before.parties.insert(Number(1), Party {
    members: [services.Member { needs: [:lost] }],
    priority: :appointment(deadline - 1h),
    status,
  })

  var after = copy before, tx = saved_state.fake_tx("", now)
  expect after.parties.update(Number(1), party => make_edit(edit party))
  saved_state.run_rules(before, after, edit tx)
  tx.broken_rule is none
}

test "a party can't be called away from a counter" {
  status: Status = each(Status.called(1, 1), Status.serving(1, deadline))
  expect is_allowed(status, deadline, party => { party.status = :called(1, 2) })
  expect not is_allowed(status, deadline, party => { party.status = :called(2, 1) })
}

fn demote(edit party: Party) { party.priority = :walk_in(:returned_late, deadline) }

test "a party can't lose its priority unless it's away past its deadline" {
  expect is_allowed(:away(:photo, deadline), deadline + 1ms, demote)
  expect not is_allowed(:away(:photo, deadline), deadline, demote)
  expect not is_allowed(:waiting, deadline + 1ms, demote)
}
