// Line ends and carriage returns, in both files.
import server/scenarios { run_command, write_file }
import /src/main { answered, driver, refusal, with_robot }

const bare_return = "a carriage return has text after it, but only a line feed ends a line"

table LineEnd    | text: Str {
  unix           | "\n"
  windows        | "\r\n"
  padded         | " # note\r \t\r\n"
  bare           | "\r"
  after_comment  | " # note\r"
  before_comment | "\r# note\n"
}

test "Windows line ends change nothing" with scenarios {
  input = "# from Windows\n"
    + answered(0, 1)
    + answered(20, 21)
    + answered(40, 46)
    + "0.060 publish camera\n0.080 publish camera # last\n"
  with_robot(driver, () => {
    write_file("windows", driver.replace("\n", "\r\n"))
    ran = run_command("report windows -", input: input.replace("\n", "\r\n"))
    expect ran == run_command("report bot -", input: input)
    expect ran.stdout.starts_with("Findings\n  none\n")
  })
}

test "every command refuses a file that goes on after a carriage return" with scenarios {
  arguments = each("report bot -", "explain bot - wheels 1", "readings bot -", "deliveries bot -")
  with_robot(driver, () => {
    input = "0 publish camera # first\r0.001 start drive\r0.005 publish wheels\r0.005 end drive\r"
    expect run_command(arguments, input: input) == refusal(1, "-:1: {bare_return}")

    write_file(
      "bot",
      driver.replace(
        "sensor camera stale 100ms\nmotor wheels",
        "motor wheels\r\nsensor camera # front\rsensor lidar",
      ),
    )
    expect run_command(arguments, input: answered(0, 1)) == refusal(1, "bot:2: {bare_return}")
  })
}

// Gives the first lines of either file the drawn ends.
test "a file is read whole, or refused where it goes on after a carriage return" (
  in_trace: Bool,
  ends: List<LineEnd>,
) with scenarios {
  input = answered(0, 1) + answered(20, 21)
  (name, whole) = if in_trace { ("trace", input[..]) } else { ("bot", driver[..]) }
  var changed = "", refused_at: Int? = none
  for at, line in whole.lines() {
    end = ends.get(at) else :unix
    is_last = at == whole.lines().size - 1
    if end is :before_comment or (end is :bare | :after_comment and not is_last) {
      refused_at = refused_at else at + 1
    }

    changed.add(line + end.text)
  }

  with_robot(driver, () => {
    write_file("trace", input)
    plain = run_command("report bot trace")
    write_file(name, changed)
    expect run_command("report bot trace")
      == if refused_at is some(line) { refusal(1, "{name}:{line}: {bare_return}") } else { plain }
  })
}
