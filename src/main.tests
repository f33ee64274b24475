// Where the command reads its trace, and how it ends. Each feature's own tests are beside its
// module.
import server/scenarios { CommandResult, start_command }
import ./testing/command { gba, output }

with scenarios

const leak = """
  call main
    cache = new 100
    call handle cache
      request = new 1000
      request.cache = cache  # This points up, and still keeps the request.
    return
    call handle cache
      request = new 500
    return
  """

test "the report on a small trace, from a file or from standard input" {
  stdout = """
    9 steps, 3 objects, 1 call still running

    Bytes at the end
      freed              500   31.2%
      live               100    6.2%
      needlessly kept  1,000   62.5%
      allocated        1,600  100.0%

    Most bytes held at once
      exact collection  1,100  after step 4
      contaminated      1,600  after step 8  1.45x as much

    Garbage waited, in byte-steps
      for its own call to return      0    0.0%
      because of writes           4,000  100.0%

    Writes that kept the most bytes waiting longest
      byte-steps   share  most bytes  steps  line  in      write
           4,000  100.0%       1,000      4     5  handle  request.cache = cache

    """
  expect output("leak", files: [("leak", leak)]) == stdout
  expect output("", leak) == stdout
  expect output("-", leak.replace("\n", "\r\n")) == stdout
}

test "a missing file or a wrong option exits with 2" {
  expect gba("x") == CommandResult { exit_code: 2, stderr: "gba: \"x\": no such file or folder\n" }
  expect gba(each("--nonsense", "--top 0", "--by size")).exit_code == 2
  expect output("--help").contains("usage")
}

test "standard input isn't read in place of a missing file" {
  stderr = "gba: \"missing.trace\": no such file or folder\n"
  expect gba("missing.trace", "a = new 5\n") == CommandResult { exit_code: 2, stderr }
}

// Changes one byte of a valid trace, or cuts it short there.
test "a damaged trace is replayed or refused" (position: u16, new_byte: u8?, skip_older: Bool) {
  var input = copy leak.bytes, replay = Replay(skip_older)
  index = Int(position) % input.size
  if new_byte is some(byte) { input[index] = byte } else { input.truncate(index) }
  for line in input.split('\n') {
    _ = replay.add_line(line) catch _ { return }
  }

  (history, names) = replay.finish()
  options = Options { trace: none, timeline: false, heap: none, skip_older }
  print_report(history, names, none, options, _ => {})
}

test "a reader that goes away ends the tool with 141" {
  scenarios.run(main, autostart: false, files: [("leak", leak)], () => {
    process = start_command("leak")
    process.close_output()
    expect process.wait_for_exit(1m) == 141
  })
}
