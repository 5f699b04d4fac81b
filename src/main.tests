// These tests run the real main on a simulated machine. The other main_*.tests files each have one
// more subject, and share the helpers here.
import server/scenarios { CommandResult, run_command }

// ## Helpers

pub fn with_tool(scene: fn()) { scenarios.run(main, autostart: false, scene) }

// A lecture of 3s, with one feed in each stripe, on a fast network.
pub const quick = "--feeds 1 --length 3s --lead-in 950ms --min-latency 3ms --max-latency 5ms"

// The same feed and network, with longer for the trees to settle. The test gives the length.
pub const settled = "--feeds 1 --lead-in 2950ms --min-latency 3ms --max-latency 5ms"

fn refusal(message: Str) -> CommandResult {
  CommandResult { exit_code: 2, stderr: "lecture: {message} (see --help)\n" }
}

// ## The report

test "a small lecture is reported in full" with scenarios {
  with_tool(() => {
    expect run_command("--centers 3 --stripes 2 --feeds 1 --capacity 2,2,0 --length 450ms")
      == CommandResult {
        stdout: """
          Trees at the end of the lecture, as parent (children/capacity) -> children

          Stripe 1 reaches 3 of 3
            institute (1/1) -> 1
              1 (2/2) -> 2 3

          Stripe 2 reaches 3 of 3
            institute (1/1) -> 2
              2 (2/2) -> 1 3

          Stripes in time for playback, out of 2

          center  relays  fewest  average  late  missing  gaps in  timeline  note
               1       1       2     2.00     0        0  -        =====
               2       2       2     2.00     0        0  -        =====
               3       1       2     2.00     0        0  -        =====

          Each timeline mark is 100ms, and shows the fewest stripes in time.
          = is all of them, + is more than 9, and . is away.

          """,
      }
  })
}

test "a center that departs is out of the trees, and is judged on what it stayed for"
    with scenarios {
  with_tool(() => {
    (option, note) = each(("--crash", "crashed"), ("--leave", "left"))
    report =
      run_command("--centers 2 --stripes 1 --length 1s --delay 200ms {option} 2=650ms").stdout
    expect report.contains("Stripe 1 reaches 1 of 1\n  institute (1/2) -> 1\n\n")
    expect report.contains("1.00     0        0  -        =====.....  {note} at 650ms\n")
  })
}

test "a latecomer is judged from when it arrives" with scenarios {
  with_tool(() => {
    lecture = "--centers 1 --stripes 1 --length 1s --arrive 1=400ms"
    expect run_command(lecture).stdout
      .contains("0.83     0        1  1        ....0=====  arrived at 400ms\n")
    expect run_command("{lecture} --leave 1=500ms").stdout
      .contains("-     0        0  -        ..........  arrived at 400ms, left at 500ms\n")
  })
}

test "a relay that says goodbye costs the centers below it no packet" with scenarios {
  with_tool(() => {
    school = "--centers 3 --stripes 1 --capacity 2,1,0"
    lecture = "--length 3s --delay 300ms --arrive 3=0s --leave 1=1020ms"
    expect run_command("{school} {settled} {lecture}") == CommandResult {
      stdout: """
        Trees at the end of the lecture, as parent (children/capacity) -> children

        Stripe 1 reaches 2 of 2
          institute (1/1) -> 2
            2 (1/1) -> 3

        Stripes in time for playback, out of 1

        center  relays  fewest  average  late  missing  gaps in  timeline                        note
             1       1       1     1.00     0        0  -        ========......................  left at 1.02s
             2       1       1     1.00     0        0  -        ==============================
             3       1       0     0.96     0        1  1        0=============================  arrived at 0s

        Each timeline mark is 100ms, and shows the fewest stripes in time.
        = is all of them, + is more than 9, and . is away.

        """,
    }
  })
}

test "a center that comes and goes is away at both ends of its timeline" with scenarios {
  with_tool(() => {
    school = "--centers 3 --stripes 2 --capacity 2,3,0"
    lecture = "--length 3050ms --delay 300ms --arrive 3=500ms --leave 3=2s"
    expect run_command("{school} {settled} {lecture}") == CommandResult {
      stdout: """
        Trees at the end of the lecture, as parent (children/capacity) -> children

        Stripe 1 reaches 2 of 2
          institute (1/1) -> 2
            2 (1/3) -> 1

        Stripe 2 reaches 2 of 2
          institute (1/1) -> 1
            1 (1/2) -> 2

        Stripes in time for playback, out of 2

        center  relays  fewest  average  late  missing  gaps in  timeline          note
             1       2       2     2.00     0        0  -        ================
             2       1       2     2.00     0        0  -        ================
             3       2       0     1.66     0        4  1 2      ..00=====.......  arrived at 500ms, left at 2s

        Each timeline mark is 200ms, and shows the fewest stripes in time.
        = is all of them, + is more than 9, and . is away.

        """,
    }
  })
}

test "a timeline shows more than nine stripes as a plus" with scenarios {
  with_tool(() => {
    school = "--centers 11 --stripes 11 --capacity 10"
    lecture = "--length 1s --delay 100ms --crash 1=520ms"
    expect run_command("{school} {settled} {lecture}") == CommandResult {
      stdout: """
        Trees at the end of the lecture, as parent (children/capacity) -> children

        Stripe 1 reaches 0 of 10
          institute (0/1) -> -
          not connected: 2 3 4 5 6 7 8 9 10 11

        Stripe 2 reaches 10 of 10
          institute (1/1) -> 2
            2 (9/10) -> 3 4 5 6 7 8 9 10 11

        Stripe 3 reaches 10 of 10
          institute (1/1) -> 3
            3 (9/10) -> 2 4 5 6 7 8 9 10 11

        Stripe 4 reaches 10 of 10
          institute (1/1) -> 4
            4 (9/10) -> 2 3 5 6 7 8 9 10 11

        Stripe 5 reaches 10 of 10
          institute (1/1) -> 5
            5 (9/10) -> 2 3 4 6 7 8 9 10 11

        Stripe 6 reaches 10 of 10
          institute (1/1) -> 6
            6 (9/10) -> 2 3 4 5 7 8 9 10 11

        Stripe 7 reaches 10 of 10
          institute (1/1) -> 7
            7 (9/10) -> 2 3 4 5 6 8 9 10 11

        Stripe 8 reaches 10 of 10
          institute (1/1) -> 8
            8 (9/10) -> 2 3 4 5 6 7 9 10 11

        Stripe 9 reaches 10 of 10
          institute (1/1) -> 9
            9 (9/10) -> 2 3 4 5 6 7 8 10 11

        Stripe 10 reaches 10 of 10
          institute (1/1) -> 10
            10 (9/10) -> 2 3 4 5 6 7 8 9 11

        Stripe 11 reaches 10 of 10
          institute (1/1) -> 11
            11 (9/10) -> 2 3 4 5 6 7 8 9 10

        Stripes in time for playback, out of 11

        center  relays  fewest  average  late  missing  gaps in  timeline    note
             1       1      11    11.00     0        0  -        =====.....  crashed at 520ms
             2       2      10    10.60     0        4  1        ======++++
             3       3      10    10.60     0        4  1        ======++++
             4       4      10    10.60     0        4  1        ======++++
             5       5      10    10.60     0        4  1        ======++++
             6       6      10    10.60     0        4  1        ======++++
             7       7      10    10.60     0        4  1        ======++++
             8       8      10    10.60     0        4  1        ======++++
             9       9      10    10.60     0        4  1        ======++++
            10      10      10    10.60     0        4  1        ======++++
            11      11      10    10.60     0        4  1        ======++++

        Each timeline mark is 100ms, and shows the fewest stripes in time.
        = is all of them, + is more than 9, and . is away.

        """,
    }
  })
}

// ## Options

test "the help gives the defaults" with scenarios {
  with_tool(() => {
    help = run_command("--help")
    expect help.exit_code == 0 and help.stdout.contains("the list repeats (6,4,3 by default)\n")
    expect help.stdout.contains("--trust CENTER")
  })
}

test "the network's options reach the simulation" with scenarios {
  with_tool(() => {
    one = "--centers 1 --stripes 1 --length 300ms"
    expect run_command("{one} --loss 100").stdout.contains("0.00     0        3  1        000\n")
    expect run_command("{one} --delay 9ms").stdout.contains("0.00     3        0  1        000\n")
    expect run_command("{one} --lead-in 0s").stdout.contains("0.66     0        1  1        0==\n")
  })
}

test "options that make no sense are refused" with scenarios {
  with_tool(() => {
    expect run_command("--centers 0") == refusal("--centers: must be at least 1")
    expect run_command("--centers many") == refusal("--centers has to be an integer")
    expect run_command("--stripes 0") == refusal("--stripes: must be at least 1")
    expect run_command("--length 0s") == refusal("--length: must be more than 0s")
    expect run_command("--loss 101") == refusal("--loss: must be from 0 to 100")
    expect run_command("--min-latency 1s") == refusal("--min-latency is above --max-latency")
    expect run_command("--crash 21=1s") == refusal("--crash: there's no center 21")
    expect run_command("--leave 1=30s") == refusal("--leave: the lecture is over by 30s")
    expect run_command("--crash 1=1s --leave 1=2s") == refusal("center 1 departs twice")
    expect run_command("--arrive 21=1s") == refusal("--arrive: there's no center 21")
    expect run_command("--arrive 1=1s --arrive 1=2s") == refusal("center 1 arrives twice")
    expect run_command("--arrive 1=2s --crash 1=1s")
      == refusal("center 1 departs before it arrives")
    expect run_command("--capacity 1,,2")
      == refusal("--capacity must be whole numbers with commas between them, as in 6,4,0")
  })
}

test "--repair takes a whole number that fits in 32 bits" with scenarios {
  with_tool(() => {
    expect run_command("--centers 1 --length 1s --repair 4294967295").exit_code == 0
    refused = run_command("--repair {each("4294967296", "-1", "1.5", "many")}")
    expect refused.exit_code == 2 and refused.stderr.contains("--repair")
  })
}

test "--trust takes a center's number, which is checked last" with scenarios {
  with_tool(() => {
    expect run_command("--centers 5 --length 1s --trust 5").exit_code == 0
    expect run_command("--centers 5 --trust 6") == refusal("--trust: there's no center 6")
    expect run_command("--arrive 1=2s --crash 1=1s --trust 21")
      == refusal("center 1 departs before it arrives")
    refused = run_command("--trust 1 --trust {each("0", "-1", "21", "4294967296", "1=1s")}")
    expect refused.exit_code == 2 and refused.stdout == "" and refused.stderr.contains("--trust")
  })
}

// ## Limits

test "a lecture or a lead-in of more than a day is refused" with scenarios {
  with_tool(() => {
    option = each("--length", "--lead-in")
    expect run_command("--centers 1 --stripes 1 --loss 100 {option} 86400001ms")
      == refusal("{option}: must be at most 24h")
  })
}

test "a day's lecture with a day's lead-in is allowed" with scenarios {
  with_tool(() => {
    expect run_command("--centers 1 --stripes 1 --length 24h --lead-in 24h") == CommandResult {
      stdout: """
        Trees at the end of the lecture, as parent (children/capacity) -> children

        Stripe 1 reaches 1 of 1
          institute (1/2) -> 1

        Stripes in time for playback, out of 1

        center  relays  fewest  average  late  missing  gaps in  timeline                        note
             1       1       1     1.00     0        0  -        ==============================

        Each timeline mark is 2880s, and shows the fewest stripes in time.
        = is all of them, + is more than 9, and . is away.

        """,
    }
  })
}

test "a run that's too large is refused for the first limit that it breaks" with scenarios {
  with_tool(() => {
    huge = "--centers 10000000000 --stripes 10000000000"
    expect run_command("--length 30d") == refusal("--length: must be at most 24h")
    expect run_command("{huge} --lead-in 300d --length 30d")
      == refusal("--length: must be at most 24h")
    expect run_command("{huge} --lead-in 300d") == refusal("--lead-in: must be at most 24h")
    expect run_command("--centers 1 --stripes 1 --lead-in 86400001ms")
      == refusal("--lead-in: must be at most 24h")

    for options in [
      "--stripes 1000000",
      "--centers 166667 --stripes 3 --length 100ms",
      "--centers 4294967295 --stripes 4294967295 --length 24h",
      "--centers 10000000000 --stripes 10000000000",
      "--centers 99999999999999999999999",
    ] {
      expect run_command(options)
        == refusal("the run is too large: centers x stripes must be at most 500,000")
    }

    expect run_command("--centers 2500 --stripes 4 --length 10000001ms")
      == refusal("the run is too large: centers x stripes x packets must be at most 1,000,000,000")
  })
}

test "with --repair, a delay of over a minute is refused, after the other limits" with scenarios {
  with_tool(() => {
    over = "--repair {each(0, 2)} --delay 60001ms"
    expect run_command(over) == refusal("--delay: must be at most 60s with --repair")
    expect run_command("{over} --crash 21=1s")
      == refusal("--delay: must be at most 60s with --repair")
    expect run_command("{over} --centers 2500 --stripes 4 --length 10000001ms")
      == refusal("the run is too large: centers x stripes x packets must be at most 1,000,000,000")
    expect run_command("--centers 1 --length 1s --delay 60001ms").exit_code == 0
  })
}
