import system { FakeLog, FakeStdout }

const expected = """
  The cost falls from 125238 to 44778:
    1 block a botnet
    0 block a scanner
    7 web, which has to follow [0, 1]
    6 dns, which has to follow [0, 1]
    2 office ssh
    3 other ssh, which has to follow [2]
    5 mail, which has to follow [0, 1]
    4 office database
    8 everything else, which has to follow [2, 4, 5, 6, 7]
  A front table of 3 entries answers 9500 hits:
    defer: block a scanner, block a botnet
    answer(allow): dns
    answer(allow): web
  Host 12, port 443: allow, by the front table
  Host 66, port 443: deny, by the full list
  Host 12, port 22: allow, by the full list
  """

test "the firewall's web rule comes forward, behind its blocklist" {
  var stdout = FakeStdout.new()
  code = with Console = edit stdout, Log = FakeLog.new() { main() }
  expect code == 0
  expect stdout.out.utf8_lossy() == "{expected}\n"
}
