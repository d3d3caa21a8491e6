test "a session doesn't read while it has requests to answer or replies to send" {
  var session = Session.new(:client)
  session.receive("model\nmod")
  expect session.is_behind()

  expect session.take_batch().calls == [:look_up(:report(:model))]
  expect not session.is_behind()

  session.held_replies = copy "a reply\n".bytes
  session.receive("el\n")
  expect session.is_behind() and not session.has_batch()
}

test "a session isn't finished until its last reply has gone" {
  var session = Session.new(each(Role.all))
  session.receive("nonsense\n")
  session.hold_replies([], session.take_batch().ending)
  expect not session.is_finished()

  session.held_replies = []
  expect session.is_finished() and not session.has_batch()
}

test "a session keeps nothing that's sent after a malformed request" {
  var session = Session.new(each(Role.all))
  session.receive("nonsense\n")
  _ = session.take_batch()
  kept = session.input.size
  session.receive("model\n")
  expect session.input.size == kept and not session.is_behind()
}
