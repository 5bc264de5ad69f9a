import ./samples { at, version }

test "a file is ready once it has settled, and again when its retry is due" {
  var evidence = Evidence()
  file = version(1, since: 10s)
  expect evidence.ready_at(file, 2s) == at(12s)
  evidence.record(:set_back(file, :being_written), at(20s))
  expect evidence.ready_at(file, 2s) == at(20s) and evidence.trouble(file) == :being_written
  evidence.record(:sampled(file, 7), at(30s))
  expect evidence.trouble(file) is none and evidence.sample(file) == 7
}

test "a copy that couldn't be flushed is never tried again" {
  var evidence = Evidence()
  evidence.record(:set_back(version(1), :unsaved("no space")), at(5s))
  expect evidence.ready_at(version(1), 2s) == MonotonicTime.distant_future()
}
