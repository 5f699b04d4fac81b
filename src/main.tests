// These tests run the real main on a simulated machine.
import server/scenarios { CommandResult, run_command }

fn with_tool(scene: fn()) { scenarios.run(main, autostart: false, scene) }

fn refusal(message: Str) -> CommandResult {
  CommandResult { exit_code: 2, stderr: "lecture: {message} (see --help)\n" }
}

test "a small lecture is reported in full" with scenarios {
  with_tool(() => {
    expect run_command("--centers 3 --stripes 2 --feeds 1 --capacity 2,2,0 --length 450ms")
      == CommandResult {
        stdout: """
          Trees at the end of the lecture, as parent (children/capacity) -> children

          Stripe 1 reaches 3 of 3
            institute (1/1) -> 1
              1 (2/2) -> 2 3

          Stripe 2 reaches 3 of 3
            institute (1/1) -> 2
              2 (2/2) -> 1 3

          Stripes in time for playback, out of 2

          center  relays  fewest  average  late  missing  gaps in  timeline  note
               1       1       2     2.00     0        0  -        =====
               2       2       2     2.00     0        0  -        =====
               3       1       2     2.00     0        0  -        =====

          Each timeline mark is 100ms, and shows the fewest stripes in time.
          = is all of them, + is more than 9, and . is away.

          """,
      }
  })
}

test "the network's options reach the simulation" with scenarios {
  with_tool(() => {
    one = "--centers 1 --stripes 1 --length 300ms"
    expect run_command("{one} --loss 100").stdout.contains("0.00     0        3  1        000\n")
    expect run_command("{one} --delay 9ms").stdout.contains("0.00     3        0  1        000\n")
    expect run_command("{one} --lead-in 0s").stdout.contains("0.66     0        1  1        0==\n")
  })
}

test "options that make no sense are refused" with scenarios {
  with_tool(() => {
    expect run_command("--centers 0") == refusal("--centers: must be at least 1")
    expect run_command("--centers many") == refusal("--centers has to be an integer")
    expect run_command("--stripes 0") == refusal("--stripes: must be at least 1")
    expect run_command("--length 0s") == refusal("--length: must be more than 0s")
    expect run_command("--loss 101") == refusal("--loss: must be from 0 to 100")
    expect run_command("--min-latency 1s") == refusal("--min-latency is above --max-latency")
    expect run_command("--crash 21=1s") == refusal("--crash: there's no center 21")
    expect run_command("--leave 1=30s") == refusal("--leave: the lecture is over by 30s")
    expect run_command("--crash 1=1s --leave 1=2s") == refusal("center 1 departs twice")
    expect run_command("--arrive 21=1s") == refusal("--arrive: there's no center 21")
    expect run_command("--arrive 1=1s --arrive 1=2s") == refusal("center 1 arrives twice")
    expect run_command("--arrive 1=2s --crash 1=1s")
      == refusal("center 1 departs before it arrives")
    expect run_command("--capacity 1,,2")
      == refusal("--capacity must be whole numbers with commas between them, as in 6,4,0")
  })
}

test "a lecture or a lead-in of more than a day is refused" with scenarios {
  with_tool(() => {
    option = each("--length", "--lead-in")
    expect run_command("--centers 1 --stripes 1 --loss 100 {option} 86400001ms")
      == refusal("{option}: must be at most 24h")
  })
}

test "a run that's too large is refused for the first limit that it breaks" with scenarios {
  with_tool(() => {
    huge = "--centers 10000000000 --stripes 10000000000"
    expect run_command("--length 30d") == refusal("--length: must be at most 24h")
    expect run_command("{huge} --lead-in 300d --length 30d")
      == refusal("--length: must be at most 24h")
    expect run_command("{huge} --lead-in 300d") == refusal("--lead-in: must be at most 24h")
    expect run_command("--centers 1 --stripes 1 --lead-in 86400001ms")
      == refusal("--lead-in: must be at most 24h")

    for options in [
      "--stripes 1000000",
      "--centers 166667 --stripes 3 --length 100ms",
      "--centers 4294967295 --stripes 4294967295 --length 24h",
      "--centers 10000000000 --stripes 10000000000",
      "--centers 99999999999999999999999",
    ] {
      expect run_command(options)
        == refusal("the run is too large: centers x stripes must be at most 500,000")
    }

    expect run_command("--centers 2500 --stripes 4 --length 10000001ms")
      == refusal("the run is too large: centers x stripes x packets must be at most 1,000,000,000")
  })
}

test "with --repair, a delay of over a minute is refused, after the other limits" with scenarios {
  with_tool(() => {
    over = "--repair {each(0, 2)} --delay 60001ms"
    expect run_command(over) == refusal("--delay: must be at most 60s with --repair")
    expect run_command("{over} --crash 21=1s")
      == refusal("--delay: must be at most 60s with --repair")
    expect run_command("{over} --centers 2500 --stripes 4 --length 10000001ms")
      == refusal("the run is too large: centers x stripes x packets must be at most 1,000,000,000")
    expect run_command("--centers 1 --length 1s --delay 60001ms").exit_code == 0
  })
}

test "--repair takes a whole number that fits in 32 bits" with scenarios {
  with_tool(() => {
    expect run_command("--centers 1 --length 1s --repair 4294967295").exit_code == 0
    refused = run_command("--repair {each("4294967296", "-1", "1.5", "many")}")
    expect refused.exit_code == 2 and refused.stderr.contains("--repair")
  })
}

test "a day's lecture with a day's lead-in is allowed" with scenarios {
  with_tool(() => {
    expect run_command("--centers 1 --stripes 1 --length 24h --lead-in 24h") == CommandResult {
      stdout: """
        Trees at the end of the lecture, as parent (children/capacity) -> children

        Stripe 1 reaches 1 of 1
          institute (1/2) -> 1

        Stripes in time for playback, out of 1

        center  relays  fewest  average  late  missing  gaps in  timeline                        note
             1       1       1     1.00     0        0  -        ==============================

        Each timeline mark is 2880s, and shows the fewest stripes in time.
        = is all of them, + is more than 9, and . is away.

        """,
    }
  })
}

test "a center that departs is out of the trees, and is judged on what it stayed for"
    with scenarios {
  with_tool(() => {
    (option, note) = each(("--crash", "crashed"), ("--leave", "left"))
    report =
      run_command("--centers 2 --stripes 1 --length 1s --delay 200ms {option} 2=650ms").stdout
    expect report.contains("Stripe 1 reaches 1 of 1\n  institute (1/2) -> 1\n\n")
    expect report.contains("1.00     0        0  -        =====.....  {note} at 650ms\n")
  })
}

test "a latecomer is judged from when it arrives" with scenarios {
  with_tool(() => {
    lecture = "--centers 1 --stripes 1 --length 1s --arrive 1=400ms"
    expect run_command(lecture).stdout
      .contains("0.83     0        1  1        ....0=====  arrived at 400ms\n")
    expect run_command("{lecture} --leave 1=500ms").stdout
      .contains("-     0        0  -        ..........  arrived at 400ms, left at 500ms\n")
  })
}

test "a relay that says goodbye costs the centers below it no packet" with scenarios {
  with_tool(() => {
    school = "--centers 3 --stripes 1 --capacity 2,1,0"
    lecture = "--length 3s --delay 300ms --arrive 3=0s --leave 1=1020ms"
    expect run_command("{school} {settled} {lecture}") == CommandResult {
      stdout: """
        Trees at the end of the lecture, as parent (children/capacity) -> children

        Stripe 1 reaches 2 of 2
          institute (1/1) -> 2
            2 (1/1) -> 3

        Stripes in time for playback, out of 1

        center  relays  fewest  average  late  missing  gaps in  timeline                        note
             1       1       1     1.00     0        0  -        ========......................  left at 1.02s
             2       1       1     1.00     0        0  -        ==============================
             3       1       0     0.96     0        1  1        0=============================  arrived at 0s

        Each timeline mark is 100ms, and shows the fewest stripes in time.
        = is all of them, + is more than 9, and . is away.

        """,
    }
  })
}

test "a center that comes and goes is away at both ends of its timeline" with scenarios {
  with_tool(() => {
    school = "--centers 3 --stripes 2 --capacity 2,3,0"
    lecture = "--length 3050ms --delay 300ms --arrive 3=500ms --leave 3=2s"
    expect run_command("{school} {settled} {lecture}") == CommandResult {
      stdout: """
        Trees at the end of the lecture, as parent (children/capacity) -> children

        Stripe 1 reaches 2 of 2
          institute (1/1) -> 2
            2 (1/3) -> 1

        Stripe 2 reaches 2 of 2
          institute (1/1) -> 1
            1 (1/2) -> 2

        Stripes in time for playback, out of 2

        center  relays  fewest  average  late  missing  gaps in  timeline          note
             1       2       2     2.00     0        0  -        ================
             2       1       2     2.00     0        0  -        ================
             3       2       0     1.66     0        4  1 2      ..00=====.......  arrived at 500ms, left at 2s

        Each timeline mark is 200ms, and shows the fewest stripes in time.
        = is all of them, + is more than 9, and . is away.

        """,
    }
  })
}

test "a timeline shows more than nine stripes as a plus" with scenarios {
  with_tool(() => {
    school = "--centers 11 --stripes 11 --capacity 10"
    lecture = "--length 1s --delay 100ms --crash 1=520ms"
    expect run_command("{school} {settled} {lecture}") == CommandResult {
      stdout: """
        Trees at the end of the lecture, as parent (children/capacity) -> children

        Stripe 1 reaches 0 of 10
          institute (0/1) -> -
          not connected: 2 3 4 5 6 7 8 9 10 11

        Stripe 2 reaches 10 of 10
          institute (1/1) -> 2
            2 (9/10) -> 3 4 5 6 7 8 9 10 11

        Stripe 3 reaches 10 of 10
          institute (1/1) -> 3
            3 (9/10) -> 2 4 5 6 7 8 9 10 11

        Stripe 4 reaches 10 of 10
          institute (1/1) -> 4
            4 (9/10) -> 2 3 5 6 7 8 9 10 11

        Stripe 5 reaches 10 of 10
          institute (1/1) -> 5
            5 (9/10) -> 2 3 4 6 7 8 9 10 11

        Stripe 6 reaches 10 of 10
          institute (1/1) -> 6
            6 (9/10) -> 2 3 4 5 7 8 9 10 11

        Stripe 7 reaches 10 of 10
          institute (1/1) -> 7
            7 (9/10) -> 2 3 4 5 6 8 9 10 11

        Stripe 8 reaches 10 of 10
          institute (1/1) -> 8
            8 (9/10) -> 2 3 4 5 6 7 9 10 11

        Stripe 9 reaches 10 of 10
          institute (1/1) -> 9
            9 (9/10) -> 2 3 4 5 6 7 8 10 11

        Stripe 10 reaches 10 of 10
          institute (1/1) -> 10
            10 (9/10) -> 2 3 4 5 6 7 8 9 11

        Stripe 11 reaches 10 of 10
          institute (1/1) -> 11
            11 (9/10) -> 2 3 4 5 6 7 8 9 10

        Stripes in time for playback, out of 11

        center  relays  fewest  average  late  missing  gaps in  timeline    note
             1       1      11    11.00     0        0  -        =====.....  crashed at 520ms
             2       2      10    10.60     0        4  1        ======++++
             3       3      10    10.60     0        4  1        ======++++
             4       4      10    10.60     0        4  1        ======++++
             5       5      10    10.60     0        4  1        ======++++
             6       6      10    10.60     0        4  1        ======++++
             7       7      10    10.60     0        4  1        ======++++
             8       8      10    10.60     0        4  1        ======++++
             9       9      10    10.60     0        4  1        ======++++
            10      10      10    10.60     0        4  1        ======++++
            11      11      10    10.60     0        4  1        ======++++

        Each timeline mark is 100ms, and shows the fewest stripes in time.
        = is all of them, + is more than 9, and . is away.

        """,
    }
  })
}

const quick = "--feeds 1 --length 3s --lead-in 950ms --min-latency 3ms --max-latency 5ms"

test "a displaced classroom gets the newcomer's place, ahead of one that was waiting"
    with scenarios {
  with_tool(() => {
    school = "--centers 3 --stripes 1 --capacity 1,0,0"
    expect run_command("{school} {quick} --arrive 3=0s --arrive 1=1s --seed 17") == CommandResult {
      stdout: """
        Trees at the end of the lecture, as parent (children/capacity) -> children

        Stripe 1 reaches 2 of 3
          institute (1/1) -> 1
            1 (1/1) -> 2
          not connected: 3

        Stripes in time for playback, out of 1

        center  relays  fewest  average  late  missing  gaps in  timeline                        note
             1       1       0     0.95     0        1  1        ..........0===================  arrived at 1s
             2       1       1     1.00     0        0  -        ==============================
             3       1       0     0.00     0       30  1        000000000000000000000000000000  arrived at 0s

        Each timeline mark is 100ms, and shows the fewest stripes in time.
        = is all of them, + is more than 9, and . is away.

        """,
    }
  })
}

test "a displaced classroom keeps a stripe that it doesn't relay" with scenarios {
  with_tool(() => {
    school = "--centers 4 --stripes 2 --capacity 3,1,0,0"
    expect run_command("{school} {quick} --arrive 3=0s --arrive 4=0s --arrive 2=1s --seed 9")
      == CommandResult {
        stdout: """
          Trees at the end of the lecture, as parent (children/capacity) -> children

          Stripe 1 reaches 4 of 4
            institute (1/1) -> 1
              1 (3/3) -> 2 3 4

          Stripe 2 reaches 2 of 4
            institute (1/1) -> 2
              2 (1/1) -> 1
            not connected: 3 4

          Stripes in time for playback, out of 2

          center  relays  fewest  average  late  missing  gaps in  timeline                        note
               1       1       2     2.00     0        0  -        ==============================
               2       2       0     1.90     0        2  1 2      ..........0===================  arrived at 1s
               3       2       0     0.96     0       31  1 2      011111111111111111111111111111  arrived at 0s
               4       2       0     0.96     0       31  1 2      011111111111111111111111111111  arrived at 0s

          Each timeline mark is 100ms, and shows the fewest stripes in time.
          = is all of them, + is more than 9, and . is away.

          """,
      }
  })
}

// A center's timeline, in the report of a lecture that has one stripe and no repair.
fn timeline(report: Str, center: Size) -> Text {
  lines = report.lines()
  heading = lines.find_where(line => line.starts_with("center")) else panic("there's no table")
  lines[heading + center].words().get(7) else panic("that row is too short")
}

test "a watching classroom gets its stripe back when relays arrive together" with scenarios {
  with_tool(() => {
    school = "--centers 8 --stripes 1 --feeds 1 --capacity 0,0,0,1,1,0,2,1"
    arrivals = "--arrive 4=10s --arrive 5=10s --arrive 7=10s --arrive 8=10s"
    report = run_command("{school} {arrivals} --length 15s --seed 79 --max-latency 200ms").stdout
    expect timeline(report, 1).starts_with("=====") and timeline(report, 1).ends_with("=====")
  })
}

test "a watching classroom gets its stripe back after one arrival, despite a little loss"
    with scenarios {
  with_tool(() => {
    school = "--centers 3 --stripes 1 --feeds 1 --capacity 1,0,0"
    report = run_command("{school} --arrive 3=0s --arrive 1=10s --loss 1 --seed 51").stdout
    expect report.contains("  institute (1/1) -> 1\n    1 (1/1) -> 2\n  not connected: 3\n")
  })
}

test "relays that arrive one after another cost a watching classroom nothing" with scenarios {
  with_tool(() => {
    school = "--centers 5 --stripes 1 --capacity 0,0,1,1,1 --trust 5"
    lecture = "--arrive 2=0s --arrive 3=1s --arrive 4=1200ms --arrive 5=1400ms"
    expect run_command("{school} {quick} {lecture}") == CommandResult {
      stdout: """
        Trees at the end of the lecture, as parent (children/capacity) -> children

        Stripe 1 reaches 4 of 5
          institute (1/1) -> 5
            5 (1/1) -> 3
              3 (1/1) -> 4
                4 (1/1) -> 1
          not connected: 2

        Stripes in time for playback, out of 1

        center  relays  fewest  average  late  missing  gaps in  timeline                        note
             1       1       1     1.00     0        0  -        ==============================
             2       1       0     0.00     0       30  1        000000000000000000000000000000  arrived at 0s
             3       1       0     0.95     0        1  1        ..........0===================  arrived at 1s
             4       1       0     0.94     0        1  1        ............0=================  arrived at 1.2s
             5       1       0     0.93     0        1  1        ..............0===============  trusted, arrived at 1.4s

        Each timeline mark is 100ms, and shows the fewest stripes in time.
        = is all of them, + is more than 9, and . is away.

        """,
    }
  })
}

test "an arrival can push a classroom deep enough to be late" with scenarios {
  with_tool(() => {
    school = "--centers 3 --stripes 1 --capacity 1,0,2"
    network = "--feeds 1 --lead-in 2950ms --min-latency 50ms --max-latency 50ms"
    lecture = "--length 3s --delay 100ms --arrive 3=1s"
    expect run_command("{school} {network} {lecture}") == CommandResult {
      stdout: """
        Trees at the end of the lecture, as parent (children/capacity) -> children

        Stripe 1 reaches 3 of 3
          institute (1/1) -> 3
            3 (1/2) -> 1
              1 (1/1) -> 2

        Stripes in time for playback, out of 1

        center  relays  fewest  average  late  missing  gaps in  timeline                        note
             1       1       0     0.96     0        1  1        ===========0==================
             2       1       0     0.36    18        1  1        ===========0000000000000000000
             3       1       0     0.95     0        1  1        ..........0===================  arrived at 1s

        Each timeline mark is 100ms, and shows the fewest stripes in time.
        = is all of them, + is more than 9, and . is away.

        """,
    }
  })
}

test "a place that's kept for a crashed classroom goes to one that was waiting" with scenarios {
  with_tool(() => {
    school = "--centers 3 --stripes 1 --capacity 1,0,0"
    lecture = "--arrive 3=0s --arrive 1=1s --crash 2=1s"
    expect run_command("{school} {quick} {lecture}") == CommandResult {
      stdout: """
        Trees at the end of the lecture, as parent (children/capacity) -> children

        Stripe 1 reaches 2 of 2
          institute (1/1) -> 1
            1 (1/1) -> 3

        Stripes in time for playback, out of 1

        center  relays  fewest  average  late  missing  gaps in  timeline                        note
             1       1       0     0.95     0        1  1        ..........0===================  arrived at 1s
             2       1       -        -     0        0  -        ..............................  crashed at 1s
             3       1       0     0.30     0       21  1        000000000000000000000=========  arrived at 0s

        Each timeline mark is 100ms, and shows the fewest stripes in time.
        = is all of them, + is more than 9, and . is away.

        """,
    }
  })
}

test "--repair 0 repairs nothing, and is reported in the new form" with scenarios {
  with_tool(() => {
    school = "--centers 2 --stripes 2 --capacity 1"
    expect run_command("{school} {quick} --delay 2s --repair 0 --crash 1=1s") == CommandResult {
      stdout: """
        Trees at the end of the lecture, as parent (children/capacity) -> children

        Stripe 1 reaches 1 of 1
          institute (1/1) -> 2

        Stripe 2 reaches 1 of 1
          institute (1/1) -> 2

        Stripes in time for playback, out of 2

        center  relays  fewest  average  late  missing  repaired  resent  gaps in  timeline                        note
             1       1       -        -     0        0         0       0  -        ..............................  crashed at 1s
             2       2       1     1.70     0        9         0       0  1        ==========111111111===========

        Each timeline mark is 100ms, and shows the fewest stripes in time.
        = is all of them, + is more than 9, and . is away.

        Resent by the institute: 0
        Classrooms with no gap: 0 of 1

        """,
    }
  })
}

test "an orphan that reattaches with time to spare loses nothing" with scenarios {
  with_tool(() => {
    school = "--centers 2 --stripes 2 --capacity 1"
    expect run_command("{school} {quick} --delay 2s --repair 2 --crash 1=1700ms") == CommandResult {
      stdout: """
        Trees at the end of the lecture, as parent (children/capacity) -> children

        Stripe 1 reaches 1 of 1
          institute (1/1) -> 2

        Stripe 2 reaches 1 of 1
          institute (1/1) -> 2

        Stripes in time for playback, out of 2

        center  relays  fewest  average  late  missing  repaired  resent  gaps in  timeline                        note
             1       1       -        -     0        0         0       0  -        ..............................  crashed at 1.7s
             2       2       2     2.00     0        0        10       0  -        ==============================

        Each timeline mark is 100ms, and shows the fewest stripes in time.
        = is all of them, + is more than 9, and . is away.

        Resent by the institute: 10
        Classrooms with no gap: 1 of 1

        """,
    }
  })
}

test "a small allowance leaves gaps, and what's resent further up counts as repaired"
    with scenarios {
  with_tool(() => {
    school = "--centers 3 --stripes 1 --capacity 1,1,0"
    expect run_command(
      "{school} {quick} --delay 1500ms --repair 1 --arrive 2=0s --arrive 3=500ms --crash 1=1s"
    )
      == CommandResult {
        stdout: """
          Trees at the end of the lecture, as parent (children/capacity) -> children

          Stripe 1 reaches 2 of 2
            institute (1/1) -> 2
              2 (1/1) -> 3

          Stripes in time for playback, out of 1

          center  relays  fewest  average  late  missing  repaired  resent  gaps in  timeline                        note
               1       1       -        -     0        0         0       1  -        ..............................  crashed at 1s
               2       1       0     0.93     0        2         8       2  1        ===============0=0============  arrived at 0s
               3       1       0     0.92     0        2         9       0  1        .....==========0=0============  arrived at 500ms

          Each timeline mark is 100ms, and shows the fewest stripes in time.
          = is all of them, + is more than 9, and . is away.

          Resent by the institute: 7
          Classrooms with no gap: 0 of 2

          """,
      }
  })
}

test "a resent packet is late by its original deadline, and that's a gap" with scenarios {
  with_tool(() => {
    school = "--centers 2 --stripes 2 --capacity 1"
    network = "--feeds 1 --length 3s --lead-in 950ms --min-latency 10ms --max-latency 10ms"
    expect run_command("{school} {network} --delay 965ms --repair 20 --crash 1=1s")
      == CommandResult {
        stdout: """
          Trees at the end of the lecture, as parent (children/capacity) -> children

          Stripe 1 reaches 1 of 1
            institute (1/1) -> 2

          Stripe 2 reaches 1 of 1
            institute (1/1) -> 2

          Stripes in time for playback, out of 2

          center  relays  fewest  average  late  missing  repaired  resent  gaps in  timeline                        note
               1       1       2     2.00     0        0         0       0  -        =.............................  crashed at 1s
               2       2       1     1.93     1        1         7       0  1        ==========11==================

          Each timeline mark is 100ms, and shows the fewest stripes in time.
          = is all of them, + is more than 9, and . is away.

          Resent by the institute: 8
          Classrooms with no gap: 1 of 2

          """,
      }
  })
}

test "a latecomer fetches the packets from before it arrived that its child asks for"
    with scenarios {
  with_tool(() => {
    school = "--centers 3 --stripes 1 --capacity 1,0,2"
    network = "--feeds 1 --length 3s --lead-in 950ms --min-latency 10ms --max-latency 10ms"
    expect run_command("{school} {network} --delay 2s --repair 20 --arrive 3=1500ms --crash 1=1s")
      == CommandResult {
        stdout: """
          Trees at the end of the lecture, as parent (children/capacity) -> children

          Stripe 1 reaches 2 of 2
            institute (1/1) -> 3
              3 (1/2) -> 2

          Stripes in time for playback, out of 1

          center  relays  fewest  average  late  missing  repaired  resent  gaps in  timeline                        note
               1       1       -        -     0        0         0       0  -        ..............................  crashed at 1s
               2       1       1     1.00     0        0         9       0  -        ==============================
               3       1       1     1.00     0        0         2       4  -        ...............===============  arrived at 1.5s

          Each timeline mark is 100ms, and shows the fewest stripes in time.
          = is all of them, + is more than 9, and . is away.

          Resent by the institute: 7
          Classrooms with no gap: 2 of 2

          """,
      }
  })
}

test "the institute's allowance is for each stripe" with scenarios {
  with_tool(() => {
    school = "--centers 1 --stripes 3 --capacity 1"
    expect run_command("{school} {quick} --delay 400ms --repair 1 --arrive 1=1100ms")
      == CommandResult {
        stdout: """
          Trees at the end of the lecture, as parent (children/capacity) -> children

          Stripe 1 reaches 1 of 1
            institute (1/1) -> 1

          Stripe 2 reaches 1 of 1
            institute (1/1) -> 1

          Stripe 3 reaches 1 of 1
            institute (1/1) -> 1

          Stripes in time for playback, out of 3

          center  relays  fewest  average  late  missing  repaired  resent  gaps in  timeline                        note
               1       1       0     2.84     0        3         3       0  1 2 3    ...........=0=================  arrived at 1.1s

          Each timeline mark is 100ms, and shows the fewest stripes in time.
          = is all of them, + is more than 9, and . is away.

          Resent by the institute: 3
          Classrooms with no gap: 0 of 1

          """,
      }
  })
}

test "nothing is resent on a slow network that loses nothing" with scenarios {
  with_tool(() => {
    school = "--centers 3 --stripes 1 --capacity 2,0,0"
    network = "--feeds 1 --length 3s --lead-in 5s --min-latency 130ms --max-latency 130ms"
    expect run_command("{school} {network} --delay 60s --repair 5") == CommandResult {
      stdout: """
        Trees at the end of the lecture, as parent (children/capacity) -> children

        Stripe 1 reaches 3 of 3
          institute (1/1) -> 1
            1 (2/2) -> 2 3

        Stripes in time for playback, out of 1

        center  relays  fewest  average  late  missing  repaired  resent  gaps in  timeline                        note
             1       1       1     1.00     0        0         0       0  -        ==============================
             2       1       1     1.00     0        0         0       0  -        ==============================
             3       1       1     1.00     0        0         0       0  -        ==============================

        Each timeline mark is 100ms, and shows the fewest stripes in time.
        = is all of them, + is more than 9, and . is away.

        Resent by the institute: 0
        Classrooms with no gap: 3 of 3

        """,
    }
  })
}

test "a network that loses everything leaves nothing to repair" with scenarios {
  with_tool(() => {
    school = "--centers 2 --stripes 2 --feeds 1 --capacity 1"
    network = "--lead-in 950ms --min-latency 3ms --max-latency 5ms --loss 100"
    expect run_command("{school} {network} --length 450ms --repair 3") == CommandResult {
      stdout: """
        Trees at the end of the lecture, as parent (children/capacity) -> children

        Stripe 1 reaches 0 of 2
          institute (0/1) -> -
          not connected: 1 2

        Stripe 2 reaches 0 of 2
          institute (0/1) -> -
          not connected: 1 2

        Stripes in time for playback, out of 2

        center  relays  fewest  average  late  missing  repaired  resent  gaps in  timeline  note
             1       1       0     0.00     0       10         0       0  1 2      00000
             2       2       0     0.00     0       10         0       0  1 2      00000

        Each timeline mark is 100ms, and shows the fewest stripes in time.
        = is all of them, + is more than 9, and . is away.

        Resent by the institute: 0
        Classrooms with no gap: 0 of 2

        """,
    }
  })
}

test "with time in hand, a crash at the end of the lecture leaves no gap" with scenarios {
  with_tool(() => {
    report =
      run_command("--crash 10={each("28s", "29s", "29999ms")} --repair 100 --delay 10s").stdout
    expect report.lines().last() == "Classrooms with no gap: 20 of 20"
  })
}

test "an orphan finds a parent after the lecture ends, and the trees show it" with scenarios {
  with_tool(() => {
    school = "--centers 3 --stripes 1 --capacity 2,1,0"
    lecture = "--delay 2s --arrive 3=0s --crash 1=2500ms --repair 20"
    expect run_command("{school} {quick} {lecture}") == CommandResult {
      stdout: """
        Trees at the end of the lecture, as parent (children/capacity) -> children

        Stripe 1 reaches 2 of 2
          institute (1/1) -> 2
            2 (1/1) -> 3

        Stripes in time for playback, out of 1

        center  relays  fewest  average  late  missing  repaired  resent  gaps in  timeline                        note
             1       1       1     1.00     0        0         0       1  -        =====.........................  crashed at 2.5s
             2       1       1     1.00     0        0         5       0  -        ==============================
             3       1       1     1.00     0        0         6       0  -        ==============================  arrived at 0s

        Each timeline mark is 100ms, and shows the fewest stripes in time.
        = is all of them, + is more than 9, and . is away.

        Resent by the institute: 5
        Classrooms with no gap: 3 of 3

        """,
    }
  })
}

test "with --repair 0, the trees freeze when the lecture ends" with scenarios {
  with_tool(() => {
    school = "--centers 3 --stripes 1 --capacity 2,1,0"
    lecture = "--delay 2s --arrive 3=0s --crash 1=2500ms --repair 0"
    expect run_command("{school} {quick} {lecture}") == CommandResult {
      stdout: """
        Trees at the end of the lecture, as parent (children/capacity) -> children

        Stripe 1 reaches 0 of 2
          institute (0/1) -> -
          not connected: 2 3

        Stripes in time for playback, out of 1

        center  relays  fewest  average  late  missing  repaired  resent  gaps in  timeline                        note
             1       1       1     1.00     0        0         0       0  -        =====.........................  crashed at 2.5s
             2       1       0     0.83     0        5         0       0  1        =========================00000
             3       1       0     0.80     0        6         0       0  1        0========================00000  arrived at 0s

        Each timeline mark is 100ms, and shows the fewest stripes in time.
        = is all of them, + is more than 9, and . is away.

        Resent by the institute: 0
        Classrooms with no gap: 1 of 3

        """,
    }
  })
}

test "a late crash is mended only as far as the allowance goes" with scenarios {
  with_tool(() => {
    school = "--centers 2 --stripes 1 --capacity 1,0"
    lecture = "--delay 1s --crash 1=2500ms --repair 1"
    expect run_command("{school} {quick} {lecture}") == CommandResult {
      stdout: """
        Trees at the end of the lecture, as parent (children/capacity) -> children

        Stripe 1 reaches 1 of 1
          institute (1/1) -> 2

        Stripes in time for playback, out of 1

        center  relays  fewest  average  late  missing  repaired  resent  gaps in  timeline                        note
             1       1       1     1.00     0        0         0       0  -        ===============...............  crashed at 2.5s
             2       1       0     0.90     0        3         2       0  1        =========================00=0=

        Each timeline mark is 100ms, and shows the fewest stripes in time.
        = is all of them, + is more than 9, and . is away.

        Resent by the institute: 2
        Classrooms with no gap: 1 of 2

        """,
    }
  })
}

test "a crash that isn't noticed by the last deadline isn't mended" with scenarios {
  with_tool(() => {
    school = "--centers 2 --stripes 1 --capacity 1,0"
    lecture = "--delay 300ms --crash 1=2500ms --repair 20"
    expect run_command("{school} {quick} {lecture}") == CommandResult {
      stdout: """
        Trees at the end of the lecture, as parent (children/capacity) -> children

        Stripe 1 reaches 0 of 1
          institute (0/1) -> -
          not connected: 2

        Stripes in time for playback, out of 1

        center  relays  fewest  average  late  missing  repaired  resent  gaps in  timeline                        note
             1       1       1     1.00     0        0         0       0  -        ======================........  crashed at 2.5s
             2       1       0     0.83     0        5         0       0  1        =========================00000

        Each timeline mark is 100ms, and shows the fewest stripes in time.
        = is all of them, + is more than 9, and . is away.

        Resent by the institute: 0
        Classrooms with no gap: 1 of 2

        """,
    }
  })
}

test "a crash as the last packet is sent is mended" with scenarios {
  with_tool(() => {
    school = "--centers 2 --stripes 2 --capacity 1"
    lecture = "--delay 2s --crash 1=2900ms --repair 1"
    expect run_command("{school} {quick} {lecture}") == CommandResult {
      stdout: """
        Trees at the end of the lecture, as parent (children/capacity) -> children

        Stripe 1 reaches 1 of 1
          institute (1/1) -> 2

        Stripe 2 reaches 1 of 1
          institute (1/1) -> 2

        Stripes in time for playback, out of 2

        center  relays  fewest  average  late  missing  repaired  resent  gaps in  timeline                        note
             1       1       2     2.00     0        0         0       0  -        =========.....................  crashed at 2.9s
             2       2       2     2.00     0        0         1       0  -        ==============================

        Each timeline mark is 100ms, and shows the fewest stripes in time.
        = is all of them, + is more than 9, and . is away.

        Resent by the institute: 1
        Classrooms with no gap: 2 of 2

        """,
    }
  })
}

test "a center that arrives for the last packet gets it" with scenarios {
  with_tool(() => {
    school = "--centers 2 --stripes 1 --capacity 1,0"
    lecture = "--delay 1s --arrive 2=2900ms --repair 1"
    expect run_command("{school} {quick} {lecture}") == CommandResult {
      stdout: """
        Trees at the end of the lecture, as parent (children/capacity) -> children

        Stripe 1 reaches 2 of 2
          institute (1/1) -> 1
            1 (1/1) -> 2

        Stripes in time for playback, out of 1

        center  relays  fewest  average  late  missing  repaired  resent  gaps in  timeline                        note
             1       1       1     1.00     0        0         0       1  -        ==============================
             2       1       1     1.00     0        0         1       0  -        .............................=  arrived at 2.9s

        Each timeline mark is 100ms, and shows the fewest stripes in time.
        = is all of them, + is more than 9, and . is away.

        Resent by the institute: 0
        Classrooms with no gap: 2 of 2

        """,
    }
  })
}

const settled = "--feeds 1 --lead-in 2950ms --min-latency 3ms --max-latency 5ms"

test "a trusted center goes above a larger one" with scenarios {
  with_tool(() => {
    school = "--centers 4 --stripes 1 --capacity 3,1,0,0"
    lecture = "--length 3s --trust 2"
    expect run_command("{school} {settled} {lecture}") == CommandResult {
      stdout: """
        Trees at the end of the lecture, as parent (children/capacity) -> children

        Stripe 1 reaches 4 of 4
          institute (1/1) -> 2
            2 (1/1) -> 1
              1 (2/3) -> 3 4

        Stripes in time for playback, out of 1

        center  relays  fewest  average  late  missing  gaps in  timeline                        note
             1       1       1     1.00     0        0  -        ==============================
             2       1       1     1.00     0        0  -        ==============================  trusted
             3       1       1     1.00     0        0  -        ==============================
             4       1       1     1.00     0        0  -        ==============================

        Each timeline mark is 100ms, and shows the fewest stripes in time.
        = is all of them, + is more than 9, and . is away.

        """,
    }
  })
}

test "a trusted latecomer displaces a larger relay, and nobody loses a packet" with scenarios {
  with_tool(() => {
    school = "--centers 4 --stripes 1 --capacity 3,1,0,0"
    lecture = "--length 3s --trust 2 --arrive 2=1s"
    expect run_command("{school} {settled} {lecture}") == CommandResult {
      stdout: """
        Trees at the end of the lecture, as parent (children/capacity) -> children

        Stripe 1 reaches 4 of 4
          institute (1/1) -> 2
            2 (1/1) -> 1
              1 (2/3) -> 3 4

        Stripes in time for playback, out of 1

        center  relays  fewest  average  late  missing  gaps in  timeline                        note
             1       1       1     1.00     0        0  -        ==============================
             2       1       0     0.95     0        1  1        ..........0===================  trusted, arrived at 1s
             3       1       1     1.00     0        0  -        ==============================
             4       1       1     1.00     0        0  -        ==============================

        Each timeline mark is 100ms, and shows the fewest stripes in time.
        = is all of them, + is more than 9, and . is away.

        """,
    }
  })
}

test "not even the largest capacity displaces a trusted center" with scenarios {
  with_tool(() => {
    school = "--centers 3 --stripes 1 --capacity 1,4294967295,0"
    lecture = "--length 3s --trust 1 --arrive 2=1s"
    expect run_command("{school} {settled} {lecture}") == CommandResult {
      stdout: """
        Trees at the end of the lecture, as parent (children/capacity) -> children

        Stripe 1 reaches 3 of 3
          institute (1/1) -> 1
            1 (1/1) -> 2
              2 (1/4294967295) -> 3

        Stripes in time for playback, out of 1

        center  relays  fewest  average  late  missing  gaps in  timeline                        note
             1       1       1     1.00     0        0  -        ==============================  trusted
             2       1       0     0.95     0        1  1        ..........0===================  arrived at 1s
             3       1       1     1.00     0        0  -        ==============================

        Each timeline mark is 100ms, and shows the fewest stripes in time.
        = is all of them, + is more than 9, and . is away.

        """,
    }
  })
}

test "capacity decides between trusted centers, and naming one twice adds nothing" with scenarios {
  with_tool(() => {
    school = "--centers 3 --stripes 1 --capacity 1,2,2 --arrive 2=600ms --arrive 3=1600ms"
    lecture = "--length 3s --trust 1 --trust 2 --trust 3 --trust 2"
    expect run_command("{school} {settled} {lecture}") == CommandResult {
      stdout: """
        Trees at the end of the lecture, as parent (children/capacity) -> children

        Stripe 1 reaches 3 of 3
          institute (1/1) -> 2
            2 (2/2) -> 1 3

        Stripes in time for playback, out of 1

        center  relays  fewest  average  late  missing  gaps in  timeline                        note
             1       1       1     1.00     0        0  -        ==============================  trusted
             2       1       0     0.95     0        1  1        ......0=======================  trusted, arrived at 600ms
             3       1       0     0.92     0        1  1        ................0=============  trusted, arrived at 1.6s

        Each timeline mark is 100ms, and shows the fewest stripes in time.
        = is all of them, + is more than 9, and . is away.

        """,
    }
  })
}

test "in another stripe, a trusted center is a watcher like any other" with scenarios {
  with_tool(() => {
    school = "--centers 3 --stripes 2 --capacity 1"
    lecture = "--length 3s --trust 3 --arrive 3=1s"
    expect run_command("{school} {settled} {lecture}") == CommandResult {
      stdout: """
        Trees at the end of the lecture, as parent (children/capacity) -> children

        Stripe 1 reaches 3 of 3
          institute (1/1) -> 3
            3 (1/1) -> 1
              1 (1/1) -> 2

        Stripe 2 reaches 2 of 3
          institute (1/1) -> 2
            2 (1/1) -> 1
          not connected: 3

        Stripes in time for playback, out of 2

        center  relays  fewest  average  late  missing  gaps in  timeline                        note
             1       1       2     2.00     0        0  -        ==============================
             2       2       2     2.00     0        0  -        ==============================
             3       1       0     0.95     0       21  1 2      ..........01111111111111111111  trusted, arrived at 1s

        Each timeline mark is 100ms, and shows the fewest stripes in time.
        = is all of them, + is more than 9, and . is away.

        """,
    }
  })
}

test "a trusted center's crash is repaired like any other" with scenarios {
  with_tool(() => {
    school = "--centers 3 --stripes 1 --capacity 1,3,0"
    lecture = "--length 6s --delay 2s --repair 3 --trust 1 --crash 1=3s"
    expect run_command("{school} {settled} {lecture}") == CommandResult {
      stdout: """
        Trees at the end of the lecture, as parent (children/capacity) -> children

        Stripe 1 reaches 2 of 2
          institute (1/1) -> 2
            2 (1/3) -> 3

        Stripes in time for playback, out of 1

        center  relays  fewest  average  late  missing  repaired  resent  gaps in  timeline                        note
             1       1       1     1.00     0        0         0       0  -        =====.........................  trusted, crashed at 3s
             2       1       1     1.00     0        0         9       0  -        ==============================
             3       1       1     1.00     0        0         9       0  -        ==============================

        Each timeline mark is 200ms, and shows the fewest stripes in time.
        = is all of them, + is more than 9, and . is away.

        Resent by the institute: 9
        Classrooms with no gap: 3 of 3

        """,
    }
  })
}

test "a larger center's crash costs nobody a packet once a trusted one is above it" with scenarios {
  with_tool(() => {
    school = "--centers 3 --stripes 1 --capacity 2,3,0"
    lecture = "--length 6s --trust 1 --arrive 3=400ms --crash 2=3s"
    expect run_command("{school} {settled} {lecture}") == CommandResult {
      stdout: """
        Trees at the end of the lecture, as parent (children/capacity) -> children

        Stripe 1 reaches 2 of 2
          institute (1/1) -> 1
            1 (1/2) -> 3

        Stripes in time for playback, out of 1

        center  relays  fewest  average  late  missing  gaps in  timeline                        note
             1       1       1     1.00     0        0  -        ==============================  trusted
             2       1       1     1.00     0        0  -        ==========....................  crashed at 3s
             3       1       0     0.98     0        1  1        ..0===========================  arrived at 400ms

        Each timeline mark is 200ms, and shows the fewest stripes in time.
        = is all of them, + is more than 9, and . is away.

        """,
    }
  })
}

test "trusting a center that can feed nobody only changes its note" with scenarios {
  with_tool(() => {
    lecture = "--centers 3 --stripes 1 --capacity 2,0,0 {quick} --arrive 3=1s"
    report = run_command("{lecture} --trust 3").stdout
    expect report.contains("Stripe 1 reaches 3 of 3\n  institute (1/1) -> 1\n    1 (2/2) -> 2 3\n")
    expect report == run_command(lecture).stdout.replace("arrived at", "trusted, arrived at")
  })
}

test "a trusted center that can feed nobody displaces nobody" with scenarios {
  with_tool(() => {
    school = "--centers 3 --stripes 1 --capacity 1,0,0"
    expect run_command("{school} {quick} --trust 3 --arrive 3=1s") == CommandResult {
      stdout: """
        Trees at the end of the lecture, as parent (children/capacity) -> children

        Stripe 1 reaches 2 of 3
          institute (1/1) -> 1
            1 (1/1) -> 2
          not connected: 3

        Stripes in time for playback, out of 1

        center  relays  fewest  average  late  missing  gaps in  timeline                        note
             1       1       1     1.00     0        0  -        ==============================
             2       1       1     1.00     0        0  -        ==============================
             3       1       0     0.00     0       20  1        ..........00000000000000000000  trusted, arrived at 1s

        Each timeline mark is 100ms, and shows the fewest stripes in time.
        = is all of them, + is more than 9, and . is away.

        """,
    }
  })
}

test "--trust takes a center's number, which is checked last" with scenarios {
  with_tool(() => {
    expect run_command("--centers 5 --length 1s --trust 5").exit_code == 0
    expect run_command("--centers 5 --trust 6") == refusal("--trust: there's no center 6")
    expect run_command("--arrive 1=2s --crash 1=1s --trust 21")
      == refusal("center 1 departs before it arrives")
    refused = run_command("--trust 1 --trust {each("0", "-1", "21", "4294967296", "1=1s")}")
    expect refused.exit_code == 2 and refused.stdout == "" and refused.stderr.contains("--trust")
  })
}

test "the help gives the defaults" with scenarios {
  with_tool(() => {
    help = run_command("--help")
    expect help.exit_code == 0 and help.stdout.contains("the list repeats (6,4,3 by default)\n")
    expect help.stdout.contains("--trust CENTER")
  })
}
