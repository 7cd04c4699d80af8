import system { FakeLog, FakeStdout }

test "the posters get a later deadline, and the menus' overrun waits for spare time" {
  var stdout = FakeStdout.new()
  code = with Console = edit stdout, Log = FakeLog.new() { main() }
  expect code == 0
  expect stdout.out.utf8_lossy() == """
    Catalogs: promised by 13:00
    Menus: promised by 10:00
    Posters: not by 11:00, since 08:00-13:00 has 240 minutes, and 210 are promised
    Posters: promised by 13:30

    08:00-09:00 Catalogs
    09:00-09:30 Menus
    09:30-11:00 Catalogs
    11:00-12:00 the press is being serviced
    12:00-12:20 Catalogs, done
    12:20-13:20 Posters, done
    13:20-13:40 Menus in spare time, done

    """
}
