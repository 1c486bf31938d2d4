test "a writer names each instruction's state and place" {
  var writer = Writer(Setup { last_state: 2, slots: 1, has_slow_store: true })
  writer.save_in_slow_store()
  writer.advance(1)
  writer.save_in_slot()
  writer.advance(2)
  writer.deliver()
  writer.restore_from_slot()
  writer.discard_from_slot()
  writer.deliver()
  writer.restore_from_slow_store()
  writer.discard_from_slow_store()
  writer.deliver()
  expect writer.finish() == [
    :save(0, :slow_store),
    :advance(0, 1),
    :save(1, :slot(0)),
    :advance(1, 2),
    :deliver(2),
    :restore(1, :slot(0)),
    :discard(1, :slot(0)),
    :deliver(1),
    :restore(0, :slow_store),
    :discard(0, :slow_store),
    :deliver(0),
  ]
}
