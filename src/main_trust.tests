// The command's reports with --trust.
import server/scenarios { CommandResult, run_command }
import ./main { quick, settled, with_tool }

// ## Who goes above whom

test "a trusted center goes above a larger one" with scenarios {
  with_tool(() => {
    school = "--centers 4 --stripes 1 --capacity 3,1,0,0"
    lecture = "--length 3s --trust 2"
    expect run_command("{school} {settled} {lecture}") == CommandResult {
      stdout: """
        Trees at the end of the lecture, as parent (children/capacity) -> children

        Stripe 1 reaches 4 of 4
          institute (1/1) -> 2
            2 (1/1) -> 1
              1 (2/3) -> 3 4

        Stripes in time for playback, out of 1

        center  relays  fewest  average  late  missing  gaps in  timeline                        note
             1       1       1     1.00     0        0  -        ==============================
             2       1       1     1.00     0        0  -        ==============================  trusted
             3       1       1     1.00     0        0  -        ==============================
             4       1       1     1.00     0        0  -        ==============================

        Each timeline mark is 100ms, and shows the fewest stripes in time.
        = is all of them, + is more than 9, and . is away.

        """,
    }
  })
}

test "a trusted latecomer displaces a larger relay, and nobody loses a packet" with scenarios {
  with_tool(() => {
    school = "--centers 4 --stripes 1 --capacity 3,1,0,0"
    lecture = "--length 3s --trust 2 --arrive 2=1s"
    expect run_command("{school} {settled} {lecture}") == CommandResult {
      stdout: """
        Trees at the end of the lecture, as parent (children/capacity) -> children

        Stripe 1 reaches 4 of 4
          institute (1/1) -> 2
            2 (1/1) -> 1
              1 (2/3) -> 3 4

        Stripes in time for playback, out of 1

        center  relays  fewest  average  late  missing  gaps in  timeline                        note
             1       1       1     1.00     0        0  -        ==============================
             2       1       0     0.95     0        1  1        ..........0===================  trusted, arrived at 1s
             3       1       1     1.00     0        0  -        ==============================
             4       1       1     1.00     0        0  -        ==============================

        Each timeline mark is 100ms, and shows the fewest stripes in time.
        = is all of them, + is more than 9, and . is away.

        """,
    }
  })
}

test "not even the largest capacity displaces a trusted center" with scenarios {
  with_tool(() => {
    school = "--centers 3 --stripes 1 --capacity 1,4294967295,0"
    lecture = "--length 3s --trust 1 --arrive 2=1s"
    expect run_command("{school} {settled} {lecture}") == CommandResult {
      stdout: """
        Trees at the end of the lecture, as parent (children/capacity) -> children

        Stripe 1 reaches 3 of 3
          institute (1/1) -> 1
            1 (1/1) -> 2
              2 (1/4294967295) -> 3

        Stripes in time for playback, out of 1

        center  relays  fewest  average  late  missing  gaps in  timeline                        note
             1       1       1     1.00     0        0  -        ==============================  trusted
             2       1       0     0.95     0        1  1        ..........0===================  arrived at 1s
             3       1       1     1.00     0        0  -        ==============================

        Each timeline mark is 100ms, and shows the fewest stripes in time.
        = is all of them, + is more than 9, and . is away.

        """,
    }
  })
}

test "capacity decides between trusted centers, and naming one twice adds nothing" with scenarios {
  with_tool(() => {
    school = "--centers 3 --stripes 1 --capacity 1,2,2 --arrive 2=600ms --arrive 3=1600ms"
    lecture = "--length 3s --trust 1 --trust 2 --trust 3 --trust 2"
    expect run_command("{school} {settled} {lecture}") == CommandResult {
      stdout: """
        Trees at the end of the lecture, as parent (children/capacity) -> children

        Stripe 1 reaches 3 of 3
          institute (1/1) -> 2
            2 (2/2) -> 1 3

        Stripes in time for playback, out of 1

        center  relays  fewest  average  late  missing  gaps in  timeline                        note
             1       1       1     1.00     0        0  -        ==============================  trusted
             2       1       0     0.95     0        1  1        ......0=======================  trusted, arrived at 600ms
             3       1       0     0.92     0        1  1        ................0=============  trusted, arrived at 1.6s

        Each timeline mark is 100ms, and shows the fewest stripes in time.
        = is all of them, + is more than 9, and . is away.

        """,
    }
  })
}

// ## Where trust does nothing

test "in another stripe, a trusted center is a watcher like any other" with scenarios {
  with_tool(() => {
    school = "--centers 3 --stripes 2 --capacity 1"
    lecture = "--length 3s --trust 3 --arrive 3=1s"
    expect run_command("{school} {settled} {lecture}") == CommandResult {
      stdout: """
        Trees at the end of the lecture, as parent (children/capacity) -> children

        Stripe 1 reaches 3 of 3
          institute (1/1) -> 3
            3 (1/1) -> 1
              1 (1/1) -> 2

        Stripe 2 reaches 2 of 3
          institute (1/1) -> 2
            2 (1/1) -> 1
          not connected: 3

        Stripes in time for playback, out of 2

        center  relays  fewest  average  late  missing  gaps in  timeline                        note
             1       1       2     2.00     0        0  -        ==============================
             2       2       2     2.00     0        0  -        ==============================
             3       1       0     0.95     0       21  1 2      ..........01111111111111111111  trusted, arrived at 1s

        Each timeline mark is 100ms, and shows the fewest stripes in time.
        = is all of them, + is more than 9, and . is away.

        """,
    }
  })
}

test "trusting a center that can feed nobody only changes its note" with scenarios {
  with_tool(() => {
    lecture = "--centers 3 --stripes 1 --capacity 2,0,0 {quick} --arrive 3=1s"
    report = run_command("{lecture} --trust 3").stdout
    expect report.contains("Stripe 1 reaches 3 of 3\n  institute (1/1) -> 1\n    1 (2/2) -> 2 3\n")
    expect report == run_command(lecture).stdout.replace("arrived at", "trusted, arrived at")
  })
}

test "a trusted center that can feed nobody displaces nobody" with scenarios {
  with_tool(() => {
    school = "--centers 3 --stripes 1 --capacity 1,0,0"
    expect run_command("{school} {quick} --trust 3 --arrive 3=1s") == CommandResult {
      stdout: """
        Trees at the end of the lecture, as parent (children/capacity) -> children

        Stripe 1 reaches 2 of 3
          institute (1/1) -> 1
            1 (1/1) -> 2
          not connected: 3

        Stripes in time for playback, out of 1

        center  relays  fewest  average  late  missing  gaps in  timeline                        note
             1       1       1     1.00     0        0  -        ==============================
             2       1       1     1.00     0        0  -        ==============================
             3       1       0     0.00     0       20  1        ..........00000000000000000000  trusted, arrived at 1s

        Each timeline mark is 100ms, and shows the fewest stripes in time.
        = is all of them, + is more than 9, and . is away.

        """,
    }
  })
}

// ## Crashes

test "a trusted center's crash is repaired like any other" with scenarios {
  with_tool(() => {
    school = "--centers 3 --stripes 1 --capacity 1,3,0"
    lecture = "--length 6s --delay 2s --repair 3 --trust 1 --crash 1=3s"
    expect run_command("{school} {settled} {lecture}") == CommandResult {
      stdout: """
        Trees at the end of the lecture, as parent (children/capacity) -> children

        Stripe 1 reaches 2 of 2
          institute (1/1) -> 2
            2 (1/3) -> 3

        Stripes in time for playback, out of 1

        center  relays  fewest  average  late  missing  repaired  resent  gaps in  timeline                        note
             1       1       1     1.00     0        0         0       0  -        =====.........................  trusted, crashed at 3s
             2       1       1     1.00     0        0         9       0  -        ==============================
             3       1       1     1.00     0        0         9       0  -        ==============================

        Each timeline mark is 200ms, and shows the fewest stripes in time.
        = is all of them, + is more than 9, and . is away.

        Resent by the institute: 9
        Classrooms with no gap: 3 of 3

        """,
    }
  })
}

test "a larger center's crash costs nobody a packet once a trusted one is above it" with scenarios {
  with_tool(() => {
    school = "--centers 3 --stripes 1 --capacity 2,3,0"
    lecture = "--length 6s --trust 1 --arrive 3=400ms --crash 2=3s"
    expect run_command("{school} {settled} {lecture}") == CommandResult {
      stdout: """
        Trees at the end of the lecture, as parent (children/capacity) -> children

        Stripe 1 reaches 2 of 2
          institute (1/1) -> 1
            1 (1/2) -> 3

        Stripes in time for playback, out of 1

        center  relays  fewest  average  late  missing  gaps in  timeline                        note
             1       1       1     1.00     0        0  -        ==============================  trusted
             2       1       1     1.00     0        0  -        ==========....................  crashed at 3s
             3       1       0     0.98     0        1  1        ..0===========================  arrived at 400ms

        Each timeline mark is 200ms, and shows the fewest stripes in time.
        = is all of them, + is more than 9, and . is away.

        """,
    }
  })
}
