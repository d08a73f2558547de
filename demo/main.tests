import system { FakeStdout }

test "Ana passes up the nearest order, so that Ben has less far to ride" {
  var stdout = FakeStdout.new()
  code = with Console = edit stdout { main() }
  expect code == 0
  lines = stdout.out.utf8_lossy()
  expect lines.starts_with("Ana rides 4 blocks for the cake\nBen rides 3 blocks for the soup\n")
  expect lines.contains("Nobody fetches the piano\nThe total is 62,")
  expect lines.contains("the soup, it would cost 2 more\n")
  expect lines.contains("the keg, she couldn't carry it\n")
}
