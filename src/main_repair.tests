// The command's reports with --repair.
import server/scenarios { CommandResult, run_command }
import ./main { quick, with_tool }

// ## During the lecture

test "--repair 0 repairs nothing, and is reported with repair's columns" with scenarios {
  with_tool(() => {
    school = "--centers 2 --stripes 2 --capacity 1"
    expect run_command("{school} {quick} --delay 2s --repair 0 --crash 1=1s") == CommandResult {
      stdout: """
        Trees at the end of the lecture, as parent (children/capacity) -> children

        Stripe 1 reaches 1 of 1
          institute (1/1) -> 2

        Stripe 2 reaches 1 of 1
          institute (1/1) -> 2

        Stripes in time for playback, out of 2

        center  relays  fewest  average  late  missing  repaired  resent  gaps in  timeline                        note
             1       1       -        -     0        0         0       0  -        ..............................  crashed at 1s
             2       2       1     1.70     0        9         0       0  1        ==========111111111===========

        Each timeline mark is 100ms, and shows the fewest stripes in time.
        = is all of them, + is more than 9, and . is away.

        Resent by the institute: 0
        Classrooms with no gap: 0 of 1

        """,
    }
  })
}

test "an orphan that reattaches with time to spare loses nothing" with scenarios {
  with_tool(() => {
    school = "--centers 2 --stripes 2 --capacity 1"
    expect run_command("{school} {quick} --delay 2s --repair 2 --crash 1=1700ms") == CommandResult {
      stdout: """
        Trees at the end of the lecture, as parent (children/capacity) -> children

        Stripe 1 reaches 1 of 1
          institute (1/1) -> 2

        Stripe 2 reaches 1 of 1
          institute (1/1) -> 2

        Stripes in time for playback, out of 2

        center  relays  fewest  average  late  missing  repaired  resent  gaps in  timeline                        note
             1       1       -        -     0        0         0       0  -        ..............................  crashed at 1.7s
             2       2       2     2.00     0        0        10       0  -        ==============================

        Each timeline mark is 100ms, and shows the fewest stripes in time.
        = is all of them, + is more than 9, and . is away.

        Resent by the institute: 10
        Classrooms with no gap: 1 of 1

        """,
    }
  })
}

test "a small allowance leaves gaps, and what's resent further up counts as repaired"
    with scenarios {
  with_tool(() => {
    school = "--centers 3 --stripes 1 --capacity 1,1,0"
    expect run_command(
      "{school} {quick} --delay 1500ms --repair 1 --arrive 2=0s --arrive 3=500ms --crash 1=1s"
    )
      == CommandResult {
        stdout: """
          Trees at the end of the lecture, as parent (children/capacity) -> children

          Stripe 1 reaches 2 of 2
            institute (1/1) -> 2
              2 (1/1) -> 3

          Stripes in time for playback, out of 1

          center  relays  fewest  average  late  missing  repaired  resent  gaps in  timeline                        note
               1       1       -        -     0        0         0       1  -        ..............................  crashed at 1s
               2       1       0     0.93     0        2         8       2  1        ===============0=0============  arrived at 0s
               3       1       0     0.92     0        2         9       0  1        .....==========0=0============  arrived at 500ms

          Each timeline mark is 100ms, and shows the fewest stripes in time.
          = is all of them, + is more than 9, and . is away.

          Resent by the institute: 7
          Classrooms with no gap: 0 of 2

          """,
      }
  })
}

test "a resent packet is late by its original deadline, and that's a gap" with scenarios {
  with_tool(() => {
    school = "--centers 2 --stripes 2 --capacity 1"
    network = "--feeds 1 --length 3s --lead-in 950ms --min-latency 10ms --max-latency 10ms"
    expect run_command("{school} {network} --delay 965ms --repair 20 --crash 1=1s")
      == CommandResult {
        stdout: """
          Trees at the end of the lecture, as parent (children/capacity) -> children

          Stripe 1 reaches 1 of 1
            institute (1/1) -> 2

          Stripe 2 reaches 1 of 1
            institute (1/1) -> 2

          Stripes in time for playback, out of 2

          center  relays  fewest  average  late  missing  repaired  resent  gaps in  timeline                        note
               1       1       2     2.00     0        0         0       0  -        =.............................  crashed at 1s
               2       2       1     1.93     1        1         7       0  1        ==========11==================

          Each timeline mark is 100ms, and shows the fewest stripes in time.
          = is all of them, + is more than 9, and . is away.

          Resent by the institute: 8
          Classrooms with no gap: 1 of 2

          """,
      }
  })
}

test "a latecomer fetches the packets from before it arrived that its child asks for"
    with scenarios {
  with_tool(() => {
    school = "--centers 3 --stripes 1 --capacity 1,0,2"
    network = "--feeds 1 --length 3s --lead-in 950ms --min-latency 10ms --max-latency 10ms"
    expect run_command("{school} {network} --delay 2s --repair 20 --arrive 3=1500ms --crash 1=1s")
      == CommandResult {
        stdout: """
          Trees at the end of the lecture, as parent (children/capacity) -> children

          Stripe 1 reaches 2 of 2
            institute (1/1) -> 3
              3 (1/2) -> 2

          Stripes in time for playback, out of 1

          center  relays  fewest  average  late  missing  repaired  resent  gaps in  timeline                        note
               1       1       -        -     0        0         0       0  -        ..............................  crashed at 1s
               2       1       1     1.00     0        0         9       0  -        ==============================
               3       1       1     1.00     0        0         2       4  -        ...............===============  arrived at 1.5s

          Each timeline mark is 100ms, and shows the fewest stripes in time.
          = is all of them, + is more than 9, and . is away.

          Resent by the institute: 7
          Classrooms with no gap: 2 of 2

          """,
      }
  })
}

test "the institute's allowance is for each stripe" with scenarios {
  with_tool(() => {
    school = "--centers 1 --stripes 3 --capacity 1"
    expect run_command("{school} {quick} --delay 400ms --repair 1 --arrive 1=1100ms")
      == CommandResult {
        stdout: """
          Trees at the end of the lecture, as parent (children/capacity) -> children

          Stripe 1 reaches 1 of 1
            institute (1/1) -> 1

          Stripe 2 reaches 1 of 1
            institute (1/1) -> 1

          Stripe 3 reaches 1 of 1
            institute (1/1) -> 1

          Stripes in time for playback, out of 3

          center  relays  fewest  average  late  missing  repaired  resent  gaps in  timeline                        note
               1       1       0     2.84     0        3         3       0  1 2 3    ...........=0=================  arrived at 1.1s

          Each timeline mark is 100ms, and shows the fewest stripes in time.
          = is all of them, + is more than 9, and . is away.

          Resent by the institute: 3
          Classrooms with no gap: 0 of 1

          """,
      }
  })
}

test "nothing is resent on a slow network that loses nothing" with scenarios {
  with_tool(() => {
    school = "--centers 3 --stripes 1 --capacity 2,0,0"
    network = "--feeds 1 --length 3s --lead-in 5s --min-latency 130ms --max-latency 130ms"
    expect run_command("{school} {network} --delay 60s --repair 5") == CommandResult {
      stdout: """
        Trees at the end of the lecture, as parent (children/capacity) -> children

        Stripe 1 reaches 3 of 3
          institute (1/1) -> 1
            1 (2/2) -> 2 3

        Stripes in time for playback, out of 1

        center  relays  fewest  average  late  missing  repaired  resent  gaps in  timeline                        note
             1       1       1     1.00     0        0         0       0  -        ==============================
             2       1       1     1.00     0        0         0       0  -        ==============================
             3       1       1     1.00     0        0         0       0  -        ==============================

        Each timeline mark is 100ms, and shows the fewest stripes in time.
        = is all of them, + is more than 9, and . is away.

        Resent by the institute: 0
        Classrooms with no gap: 3 of 3

        """,
    }
  })
}

test "a network that loses everything leaves nothing to repair" with scenarios {
  with_tool(() => {
    school = "--centers 2 --stripes 2 --feeds 1 --capacity 1"
    network = "--lead-in 950ms --min-latency 3ms --max-latency 5ms --loss 100"
    expect run_command("{school} {network} --length 450ms --repair 3") == CommandResult {
      stdout: """
        Trees at the end of the lecture, as parent (children/capacity) -> children

        Stripe 1 reaches 0 of 2
          institute (0/1) -> -
          not connected: 1 2

        Stripe 2 reaches 0 of 2
          institute (0/1) -> -
          not connected: 1 2

        Stripes in time for playback, out of 2

        center  relays  fewest  average  late  missing  repaired  resent  gaps in  timeline  note
             1       1       0     0.00     0       10         0       0  1 2      00000
             2       2       0     0.00     0       10         0       0  1 2      00000

        Each timeline mark is 100ms, and shows the fewest stripes in time.
        = is all of them, + is more than 9, and . is away.

        Resent by the institute: 0
        Classrooms with no gap: 0 of 2

        """,
    }
  })
}

// ## At the end of the lecture

test "with time in hand, a crash at the end of the lecture leaves no gap" with scenarios {
  with_tool(() => {
    report =
      run_command("--crash 10={each("28s", "29s", "29999ms")} --repair 100 --delay 10s").stdout
    expect report.lines().last() == "Classrooms with no gap: 20 of 20"
  })
}

test "an orphan finds a parent after the lecture ends, and the trees show it" with scenarios {
  with_tool(() => {
    school = "--centers 3 --stripes 1 --capacity 2,1,0"
    lecture = "--delay 2s --arrive 3=0s --crash 1=2500ms --repair 20"
    expect run_command("{school} {quick} {lecture}") == CommandResult {
      stdout: """
        Trees at the end of the lecture, as parent (children/capacity) -> children

        Stripe 1 reaches 2 of 2
          institute (1/1) -> 2
            2 (1/1) -> 3

        Stripes in time for playback, out of 1

        center  relays  fewest  average  late  missing  repaired  resent  gaps in  timeline                        note
             1       1       1     1.00     0        0         0       1  -        =====.........................  crashed at 2.5s
             2       1       1     1.00     0        0         5       0  -        ==============================
             3       1       1     1.00     0        0         6       0  -        ==============================  arrived at 0s

        Each timeline mark is 100ms, and shows the fewest stripes in time.
        = is all of them, + is more than 9, and . is away.

        Resent by the institute: 5
        Classrooms with no gap: 3 of 3

        """,
    }
  })
}

test "with --repair 0, the trees freeze when the lecture ends" with scenarios {
  with_tool(() => {
    school = "--centers 3 --stripes 1 --capacity 2,1,0"
    lecture = "--delay 2s --arrive 3=0s --crash 1=2500ms --repair 0"
    expect run_command("{school} {quick} {lecture}") == CommandResult {
      stdout: """
        Trees at the end of the lecture, as parent (children/capacity) -> children

        Stripe 1 reaches 0 of 2
          institute (0/1) -> -
          not connected: 2 3

        Stripes in time for playback, out of 1

        center  relays  fewest  average  late  missing  repaired  resent  gaps in  timeline                        note
             1       1       1     1.00     0        0         0       0  -        =====.........................  crashed at 2.5s
             2       1       0     0.83     0        5         0       0  1        =========================00000
             3       1       0     0.80     0        6         0       0  1        0========================00000  arrived at 0s

        Each timeline mark is 100ms, and shows the fewest stripes in time.
        = is all of them, + is more than 9, and . is away.

        Resent by the institute: 0
        Classrooms with no gap: 1 of 3

        """,
    }
  })
}

test "a late crash is mended only as far as the allowance goes" with scenarios {
  with_tool(() => {
    school = "--centers 2 --stripes 1 --capacity 1,0"
    lecture = "--delay 1s --crash 1=2500ms --repair 1"
    expect run_command("{school} {quick} {lecture}") == CommandResult {
      stdout: """
        Trees at the end of the lecture, as parent (children/capacity) -> children

        Stripe 1 reaches 1 of 1
          institute (1/1) -> 2

        Stripes in time for playback, out of 1

        center  relays  fewest  average  late  missing  repaired  resent  gaps in  timeline                        note
             1       1       1     1.00     0        0         0       0  -        ===============...............  crashed at 2.5s
             2       1       0     0.90     0        3         2       0  1        =========================00=0=

        Each timeline mark is 100ms, and shows the fewest stripes in time.
        = is all of them, + is more than 9, and . is away.

        Resent by the institute: 2
        Classrooms with no gap: 1 of 2

        """,
    }
  })
}

test "a crash that isn't noticed by the last deadline isn't mended" with scenarios {
  with_tool(() => {
    school = "--centers 2 --stripes 1 --capacity 1,0"
    lecture = "--delay 300ms --crash 1=2500ms --repair 20"
    expect run_command("{school} {quick} {lecture}") == CommandResult {
      stdout: """
        Trees at the end of the lecture, as parent (children/capacity) -> children

        Stripe 1 reaches 0 of 1
          institute (0/1) -> -
          not connected: 2

        Stripes in time for playback, out of 1

        center  relays  fewest  average  late  missing  repaired  resent  gaps in  timeline                        note
             1       1       1     1.00     0        0         0       0  -        ======================........  crashed at 2.5s
             2       1       0     0.83     0        5         0       0  1        =========================00000

        Each timeline mark is 100ms, and shows the fewest stripes in time.
        = is all of them, + is more than 9, and . is away.

        Resent by the institute: 0
        Classrooms with no gap: 1 of 2

        """,
    }
  })
}

test "a crash as the last packet is sent is mended" with scenarios {
  with_tool(() => {
    school = "--centers 2 --stripes 2 --capacity 1"
    lecture = "--delay 2s --crash 1=2900ms --repair 1"
    expect run_command("{school} {quick} {lecture}") == CommandResult {
      stdout: """
        Trees at the end of the lecture, as parent (children/capacity) -> children

        Stripe 1 reaches 1 of 1
          institute (1/1) -> 2

        Stripe 2 reaches 1 of 1
          institute (1/1) -> 2

        Stripes in time for playback, out of 2

        center  relays  fewest  average  late  missing  repaired  resent  gaps in  timeline                        note
             1       1       2     2.00     0        0         0       0  -        =========.....................  crashed at 2.9s
             2       2       2     2.00     0        0         1       0  -        ==============================

        Each timeline mark is 100ms, and shows the fewest stripes in time.
        = is all of them, + is more than 9, and . is away.

        Resent by the institute: 1
        Classrooms with no gap: 2 of 2

        """,
    }
  })
}

test "a center that arrives for the last packet gets it" with scenarios {
  with_tool(() => {
    school = "--centers 2 --stripes 1 --capacity 1,0"
    lecture = "--delay 1s --arrive 2=2900ms --repair 1"
    expect run_command("{school} {quick} {lecture}") == CommandResult {
      stdout: """
        Trees at the end of the lecture, as parent (children/capacity) -> children

        Stripe 1 reaches 2 of 2
          institute (1/1) -> 1
            1 (1/1) -> 2

        Stripes in time for playback, out of 1

        center  relays  fewest  average  late  missing  repaired  resent  gaps in  timeline                        note
             1       1       1     1.00     0        0         0       1  -        ==============================
             2       1       1     1.00     0        0         1       0  -        .............................=  arrived at 2.9s

        Each timeline mark is 100ms, and shows the fewest stripes in time.
        = is all of them, + is more than 9, and . is away.

        Resent by the institute: 0
        Classrooms with no gap: 2 of 2

        """,
    }
  })
}
