import ./made_up { at, version }

test "a file is ready once it has settled, and again when its retry is due" {
  var evidence = Evidence()
  file = version(1, since: 10s)
  expect evidence.ready_at(file, 2s) == at(12s)
  evidence.record(:set_back(file, :being_written), at(20s))
  expect evidence.ready_at(file, 2s) == at(20s) and evidence.trouble(file) == :being_written
  evidence.record(:sampled(file, 7), at(30s))
  expect evidence.trouble(file) is none and evidence.sample(file) == 7
}

test "a copy that couldn't be flushed is never tried again" {
  var evidence = Evidence()
  evidence.record(:set_back(version(1), :unsaved("no space")), at(5s))
  expect evidence.ready_at(version(1), 2s) == MonotonicTime.distant_future()
}

test "only what's known about current versions is kept" {
  var evidence = made_up.matching(version(1), [version(2), version(3)])
  for inode in [2, 3] { evidence.record(:sampled(version(inode), 7), at(0s)) }
  evidence.keep_only(Set.of([version(1), version(2)]))
  expect evidence.matches_of(version(1)) == [version(2)] and evidence.samples.keys() == [version(2)]
  evidence.keep_only(Set.of([version(2)]))
  expect evidence.matches.is_empty()
}
