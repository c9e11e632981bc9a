import system { FakeDisk }

with Fs, Disk, FileInfo, FileControl = FakeDisk.new()

test "the PID is the first line, without the blanks around it" (pid: Pid, rest: List<u8>) {
  blanks = each("", " \t", " ".repeat(100_000))
  io.save("api.pid", each(concat([blanks, "{pid}", blanks]), concat(["{blanks}{pid}\r\n", rest])))
  expect read_pid("api.pid") == pid
}

test "no other first line is a PID" {
  io.save("api.pid", each("\n7", "7 8", "-7", "+7", "7x", "7.0", "2147483648", "9".repeat(30)))
  expect read_pid("api.pid") fails Unusable {
    problem: "api.pid: its first line isn't a process ID",
  }
}

test "a huge file isn't read to its end" {
  io.save("api.pid", each("7\n", "") + each("x", "\0").repeat(1 << 20))
  expect read_first_line("api.pid").size < 1 << 20
}

test "a folder or a device is no PID file" {
  io.make_folders("run")
  path = each<Path>("run", "/dev/null")
  expect read_first_line(path) fails io.Error { reason: :not_file, .. }
}
