// The command's reports of lectures in which a latecomer displaces another center.
import server/scenarios { CommandResult, run_command }
import ./main { quick, with_tool }

// A center's timeline, in the report of a lecture that has one stripe and no repair.
fn timeline(report: Str, center: Size) -> Text {
  lines = report.lines()
  heading = lines.find_where(line => line.starts_with("center")) else panic("there's no table")
  lines[heading + center].words().get(7) else panic("that row is too short")
}

// ## One arrival

test "a displaced classroom gets the newcomer's place, ahead of one that was waiting"
    with scenarios {
  with_tool(() => {
    school = "--centers 3 --stripes 1 --capacity 1,0,0"
    expect run_command("{school} {quick} --arrive 3=0s --arrive 1=1s --seed 17") == CommandResult {
      stdout: """
        Trees at the end of the lecture, as parent (children/capacity) -> children

        Stripe 1 reaches 2 of 3
          institute (1/1) -> 1
            1 (1/1) -> 2
          not connected: 3

        Stripes in time for playback, out of 1

        center  relays  fewest  average  late  missing  gaps in  timeline                        note
             1       1       0     0.95     0        1  1        ..........0===================  arrived at 1s
             2       1       1     1.00     0        0  -        ==============================
             3       1       0     0.00     0       30  1        000000000000000000000000000000  arrived at 0s

        Each timeline mark is 100ms, and shows the fewest stripes in time.
        = is all of them, + is more than 9, and . is away.

        """,
    }
  })
}

test "a displaced classroom keeps a stripe that it doesn't relay" with scenarios {
  with_tool(() => {
    school = "--centers 4 --stripes 2 --capacity 3,1,0,0"
    expect run_command("{school} {quick} --arrive 3=0s --arrive 4=0s --arrive 2=1s --seed 9")
      == CommandResult {
        stdout: """
          Trees at the end of the lecture, as parent (children/capacity) -> children

          Stripe 1 reaches 4 of 4
            institute (1/1) -> 1
              1 (3/3) -> 2 3 4

          Stripe 2 reaches 2 of 4
            institute (1/1) -> 2
              2 (1/1) -> 1
            not connected: 3 4

          Stripes in time for playback, out of 2

          center  relays  fewest  average  late  missing  gaps in  timeline                        note
               1       1       2     2.00     0        0  -        ==============================
               2       2       0     1.90     0        2  1 2      ..........0===================  arrived at 1s
               3       2       0     0.96     0       31  1 2      011111111111111111111111111111  arrived at 0s
               4       2       0     0.96     0       31  1 2      011111111111111111111111111111  arrived at 0s

          Each timeline mark is 100ms, and shows the fewest stripes in time.
          = is all of them, + is more than 9, and . is away.

          """,
      }
  })
}

test "a watching classroom gets its stripe back after one arrival, despite a little loss"
    with scenarios {
  with_tool(() => {
    school = "--centers 3 --stripes 1 --feeds 1 --capacity 1,0,0"
    report = run_command("{school} --arrive 3=0s --arrive 1=10s --loss 1 --seed 51").stdout
    expect report.contains("  institute (1/1) -> 1\n    1 (1/1) -> 2\n  not connected: 3\n")
  })
}

test "an arrival can push a classroom deep enough to be late" with scenarios {
  with_tool(() => {
    school = "--centers 3 --stripes 1 --capacity 1,0,2"
    network = "--feeds 1 --lead-in 2950ms --min-latency 50ms --max-latency 50ms"
    lecture = "--length 3s --delay 100ms --arrive 3=1s"
    expect run_command("{school} {network} {lecture}") == CommandResult {
      stdout: """
        Trees at the end of the lecture, as parent (children/capacity) -> children

        Stripe 1 reaches 3 of 3
          institute (1/1) -> 3
            3 (1/2) -> 1
              1 (1/1) -> 2

        Stripes in time for playback, out of 1

        center  relays  fewest  average  late  missing  gaps in  timeline                        note
             1       1       0     0.96     0        1  1        ===========0==================
             2       1       0     0.36    18        1  1        ===========0000000000000000000
             3       1       0     0.95     0        1  1        ..........0===================  arrived at 1s

        Each timeline mark is 100ms, and shows the fewest stripes in time.
        = is all of them, + is more than 9, and . is away.

        """,
    }
  })
}

test "a place that's kept for a crashed classroom goes to one that was waiting" with scenarios {
  with_tool(() => {
    school = "--centers 3 --stripes 1 --capacity 1,0,0"
    lecture = "--arrive 3=0s --arrive 1=1s --crash 2=1s"
    expect run_command("{school} {quick} {lecture}") == CommandResult {
      stdout: """
        Trees at the end of the lecture, as parent (children/capacity) -> children

        Stripe 1 reaches 2 of 2
          institute (1/1) -> 1
            1 (1/1) -> 3

        Stripes in time for playback, out of 1

        center  relays  fewest  average  late  missing  gaps in  timeline                        note
             1       1       0     0.95     0        1  1        ..........0===================  arrived at 1s
             2       1       -        -     0        0  -        ..............................  crashed at 1s
             3       1       0     0.30     0       21  1        000000000000000000000=========  arrived at 0s

        Each timeline mark is 100ms, and shows the fewest stripes in time.
        = is all of them, + is more than 9, and . is away.

        """,
    }
  })
}

// ## Several arrivals

test "a watching classroom gets its stripe back when relays arrive together" with scenarios {
  with_tool(() => {
    school = "--centers 8 --stripes 1 --feeds 1 --capacity 0,0,0,1,1,0,2,1"
    arrivals = "--arrive 4=10s --arrive 5=10s --arrive 7=10s --arrive 8=10s"
    report = run_command("{school} {arrivals} --length 15s --seed 79 --max-latency 200ms").stdout
    expect timeline(report, 1).starts_with("=====") and timeline(report, 1).ends_with("=====")
  })
}

test "relays that arrive one after another cost a watching classroom nothing" with scenarios {
  with_tool(() => {
    school = "--centers 5 --stripes 1 --capacity 0,0,1,1,1 --trust 5"
    lecture = "--arrive 2=0s --arrive 3=1s --arrive 4=1200ms --arrive 5=1400ms"
    expect run_command("{school} {quick} {lecture}") == CommandResult {
      stdout: """
        Trees at the end of the lecture, as parent (children/capacity) -> children

        Stripe 1 reaches 4 of 5
          institute (1/1) -> 5
            5 (1/1) -> 3
              3 (1/1) -> 4
                4 (1/1) -> 1
          not connected: 2

        Stripes in time for playback, out of 1

        center  relays  fewest  average  late  missing  gaps in  timeline                        note
             1       1       1     1.00     0        0  -        ==============================
             2       1       0     0.00     0       30  1        000000000000000000000000000000  arrived at 0s
             3       1       0     0.95     0        1  1        ..........0===================  arrived at 1s
             4       1       0     0.94     0        1  1        ............0=================  arrived at 1.2s
             5       1       0     0.93     0        1  1        ..............0===============  trusted, arrived at 1.4s

        Each timeline mark is 100ms, and shows the fewest stripes in time.
        = is all of them, + is more than 9, and . is away.

        """,
    }
  })
}
