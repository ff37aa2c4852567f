import random
import tasks
import server/scenarios { CommandResult, run_command }

// kernel.tests works through this script's controlled run by hand.
const pair = """
  memory 3
  disk 10
  sample 1
  review 1
  job a importance 2
    read 0-1
  job b
    write 0 1 0
  job late arrives 100
    read 0
  """

// Runs the command on a simulated machine that has these files, with the script as its input.
pub fn sitout(arguments: Str, script: Str = "", files: [(Str, [u8])] = []) -> CommandResult {
  var result = CommandResult {}
  scenarios.run(main, autostart: false, files: files, () => {
    result = run_command(arguments, input: script)
  })

  result
}

fn with_tool(scene: fn()) {
  scenarios.run(main, autostart: false, files: [("pair", pair)], scene)
}

fn refusal(exit_code: u8, message: Str) -> CommandResult {
  CommandResult { exit_code, stderr: "sitout: {message}\n" }
}

const pair_report = """
  ticks to complete  without control  with control  speedup  times parked  ticks out
  a                               31            31    1.00x             0          0
  b                               42            62    0.68x             1          9
  late                            11            11    1.00x             0          0

  whole machine      without control  with control
  mean completion                 28            35
  all done at tick               111           111
  page faults                      5             6
  pages written out                0             1
  processor busy                5.4%          5.4%

  """

test "the report compares the two runs, from a file or standard input" with scenarios {
  with_tool(() => {
    expect run_command("pair") == CommandResult { stdout: pair_report }
    expect run_command("", input: pair) == CommandResult { stdout: pair_report }
  })
}

test "a script that can't be read or run is refused" with scenarios {
  with_tool(() => {
    expect run_command("x") == refusal(2, "\"x\": no such file or folder")
    expect run_command("", input: "memory 5") == refusal(1, "the script has no jobs")
    expect run_command("", input: "\njob a") == refusal(1, "line 2: this job makes no references")
    expect run_command("", input: "disk {Int.max_value()}\njob a\nread 0")
      == refusal(1, "the run outlasts the simulated 64-bit clock")

    scenarios.write_file("binary", [u8(0xff)])
    expect run_command("binary") == refusal(1, "the script isn't UTF-8")
  })
}

const pair_moves = """
  tick  job  move      its pages  running pages
    22  b    parked            2         2 of 3
    31  b    returned          2         2 of 3

  """

test "--moves lists the decisions above the report" with scenarios {
  with_tool(() => {
    expect run_command("pair --moves") == CommandResult { stdout: "{pair_moves}\n{pair_report}" }
  })
}

test "--set overrides the script" with scenarios {
  with_tool(() => {
    edited = pair.replace("memory 3", "memory 4").replace("disk 10", "disk 7")
    result = run_command("pair --moves --set memory=4 --set disk=7")
    expect result == run_command("--moves", input: edited)
    expect result.stdout.starts_with("Nobody sat out.\n")

    expect run_command("pair --set stay=0")
      == refusal(2, "--set: expected 1 or more, but found '0'")
    expect run_command("pair --set stay")
      == refusal(2, "--set: expected NAME=VALUE, but found 'stay'")
  })
}

test "--moves tells a rotation from an overload" with scenarios {
  jobs = "job a\nrepeat 4\nread 0-1\nend\njob b\nrepeat 3\nread 0-1\nend"
  moves = """
    tick  job  move         its pages  running pages
       4  b    parked               2         2 of 2
       9  a    rotated out          2         0 of 2
       9  b    returned             2         2 of 2
      15  a    returned             2         2 of 2

    """

  with_tool(() => {
    result = run_command("--moves", input: "memory 2\ndisk 1\nsample 2\nreview 1\nstay 4\n{jobs}")
    expect result.stdout.starts_with("{moves}\n")
  })
}

test "an unknown option is refused" with scenarios {
  with_tool(() => {
    expect run_command("pair --fast") == refusal(2, "unknown option --fast (see --help)")
  })
}

fn looping_job(heading: Str, rounds: Int, body: Str) -> Text {
  "job {heading}\nrepeat {rounds}\n{body}\nend\n"
}

test "a size that's out of range is refused" with scenarios {
  jobs = "job a size 4294967295\n  read 0\njob b size 4294967296\n  read 0\n"
  with_tool(() => {
    expect run_command("", input: jobs)
      == refusal(1, "line 3: expected 0 to 4294967295, but found '4294967296'")
    expect run_command("pair --set size=-1")
      == refusal(2, "--set: expected 0 to 4294967295, but found '-1'")
  })
}

test "the report has no columns for sizes unless some job has one" with scenarios {
  opted_out = pair
    .replace("job a", "job a size 0")
    .replace("job b", "job b size 0")
    .replace("job late", "job late size 0")
  with_tool(() => {
    expect run_command("--set size=2", input: opted_out) == CommandResult { stdout: pair_report }
    expect run_command("--set size=0", input: "size 2\n{pair}")
      == CommandResult { stdout: pair_report }
  })
}

test "a bad patience is refused" with scenarios {
  with_tool(() => {
    expect run_command("", input: "memory 10\npatience -1\njob a\n  read 0\n")
      == refusal(1, "line 2: expected 0 or more, but found '-1'")
    expect run_command("--set patience=soon", input: "job a\n  read 0\n")
      == refusal(2, "--set: expected a 64-bit whole number, but found 'soon'")
  })
}

test "--help lists patience" with scenarios {
  with_tool(() => { expect run_command("--help").stdout.contains("patience") })
}

// Jobs of seven importances, which each sweep the same number of pages.
fn crowd(jobs: Size, sweeps: Int, pages: Int) -> Text {
  List
    .filled_by(jobs, id => {
      looping_job("j{id + 1} importance {1 + (id + 1) % 7 * 100}", sweeps, "read 0-{pages - 1}")
    })
    .join("")
}

test "a crowd takes turns under a tight cap" with scenarios {
  expected = """
    ticks to complete  without control  with control  speedup  times parked  ticks out
    j1                      19,998,051    18,916,140    1.06x           154  9,530,782
    j2                      19,998,101    18,862,658    1.06x           153  9,508,495
    j3                      19,998,151    18,388,001    1.09x           147  8,309,327
    j4                      19,998,201    18,614,951    1.07x           150  8,391,127
    j5                      19,998,251    18,604,001    1.07x           150  8,391,127
    j6                      19,998,301    18,486,306    1.08x           147  8,309,327
    j7                      19,998,351    18,924,213    1.06x           154  9,552,205
    j8                      19,998,401    18,918,317    1.06x           154  9,530,864
    j9                      19,998,451    18,863,811    1.06x           153  9,507,679
    j10                     19,998,501    18,841,701    1.06x           152  8,471,850
    j11                     19,998,551    18,801,913    1.06x           152  8,414,818
    j12                     19,998,601    18,759,514    1.07x           151  8,414,727
    j13                     19,998,651    18,661,335    1.07x           149  8,337,831
    j14                     19,998,701    18,925,294    1.06x           154  9,552,343
    j15                     19,998,751    18,918,608    1.06x           154  9,530,946
    j16                     19,998,801    18,865,016    1.06x           153  9,507,815
    j17                     19,998,851    18,859,197    1.06x           152  8,471,850
    j18                     19,998,901    18,859,335    1.06x           152  8,471,850
    j19                     19,998,951    18,759,594    1.07x           151  8,414,727
    j20                     19,999,001    18,702,391    1.07x           149  8,369,777
    j21                     19,999,051    18,925,699    1.06x           154  9,552,581
    j22                     19,999,101    18,918,929    1.06x           154  9,531,028
    j23                     19,999,151    18,890,785    1.06x           153  9,491,613
    j24                     19,999,201    18,864,738    1.06x           153  9,445,145
    j25                     19,999,251    18,859,573    1.06x           152  8,471,850
    j26                     19,999,301    18,759,676    1.07x           151  8,414,727
    j27                     19,999,351    18,702,482    1.07x           149  8,369,777
    j28                     19,999,401    18,925,716    1.06x           154  9,552,820
    j29                     19,999,451    18,890,947    1.06x           153  9,534,010
    j30                     19,999,501    18,918,824    1.06x           153  9,530,702
    j31                     19,999,551    18,864,901    1.06x           152  9,496,246
    j32                     19,999,601    18,859,812    1.06x           152  8,471,850
    j33                     19,999,651    18,759,758    1.07x           151  8,414,727
    j34                     19,999,701    18,661,471    1.07x           149  8,370,727
    j35                     19,999,751    18,925,733    1.06x           154  9,552,960
    j36                     19,999,801    18,919,063    1.06x           154  9,534,709
    j37                     19,999,851    18,919,044    1.06x           153  9,530,702
    j38                     19,999,901    18,864,965    1.06x           153  9,497,545
    j39                     19,999,951    18,859,952    1.06x           152  8,471,850
    j40                     20,000,001    18,759,840    1.07x           151  8,414,727

    whole machine      without control  with control
    mean completion         19,999,026    18,814,605
    all done at tick        20,000,001    18,925,733
    page faults                400,000       378,350
    pages written out                0             0
    processor busy                2.0%          2.1%

    """

  with_tool(() => {
    expect run_command(
      "--set memory=2000 --set stay=20000 --set patience=20000",
      input: crowd(40, 100, 100),
    ) == CommandResult { stdout: expected }
  })
}

test "a crowd takes turns by urgency, with a short stay" with scenarios {
  expected = """
    ticks to complete  without control  with control  speedup  times parked  ticks out
    j1                       5,997,051     3,513,509    1.71x            57  2,479,371
    j2                       5,997,101     3,453,923    1.74x            74  2,301,377
    j3                       5,997,151     2,901,162    2.07x            54  1,851,100
    j4                       5,997,201     2,727,918    2.20x            58  1,663,548
    j5                       5,997,251     2,478,301    2.42x            53  1,172,317
    j6                       5,997,301     2,217,388    2.70x            49    942,861
    j7                       5,997,351     3,533,610    1.70x             6  2,877,730
    j8                       5,997,401     3,515,476    1.71x            57  2,480,446
    j9                       5,997,451     3,490,749    1.72x            77  2,321,385
    j10                      5,997,501     3,197,451    1.88x            73  1,985,860
    j11                      5,997,551     2,983,801    2.01x            71  1,821,442
    j12                      5,997,601     2,536,235    2.36x            55  1,211,439
    j13                      5,997,651     2,175,465    2.76x            46    911,168
    j14                      5,997,701     3,536,300    1.70x             7  2,900,386
    j15                      5,997,751     3,515,567    1.71x            56  2,488,373
    j16                      5,997,801     3,491,050    1.72x            76  2,330,300
    j17                      5,997,851     2,951,081    2.03x            56  1,891,978
    j18                      5,997,901     2,931,584    2.05x            67  1,791,695
    j19                      5,997,951     2,698,754    2.22x            62  1,319,867
    j20                      5,998,001     2,640,851    2.27x            67  1,242,351
    j21                      5,998,051     3,536,042    1.70x             7  2,892,026
    j22                      5,998,101     3,516,285    1.71x            56  2,500,216
    j23                      5,998,151     3,501,448    1.71x            76  2,312,472
    j24                      5,998,201     3,259,425    1.84x            76  2,065,654
    j25                      5,998,251     2,838,572    2.11x            61  1,731,774
    j26                      5,998,301     2,810,451    2.13x            67  1,401,649
    j27                      5,998,351     2,526,440    2.37x            61  1,141,258
    j28                      5,998,401     3,536,220    1.70x             6  2,900,882
    j29                      5,998,451     3,516,544    1.71x            55  2,502,985
    j30                      5,998,501     3,500,491    1.71x            75  2,340,042
    j31                      5,998,551     3,417,950    1.76x            86  2,144,902
    j32                      5,998,601     3,216,668    1.86x            83  1,964,064
    j33                      5,998,651     2,020,251    2.97x            35  1,124,453
    j34                      5,998,701     1,940,012    3.09x            35    745,014
    j35                      5,998,751     3,536,256    1.70x             6  2,896,669
    j36                      5,998,801     3,516,591    1.71x            55  2,532,671
    j37                      5,998,851     3,501,133    1.71x            75  2,335,174
    j38                      5,998,901     3,289,301    1.82x            76  2,105,326
    j39                      5,998,951     3,186,099    1.88x            81  1,961,753
    j40                      5,999,001     2,611,864    2.30x            57  1,531,756
    j41                      5,999,051     2,288,486    2.62x            49    992,359
    j42                      5,999,101     3,535,561    1.70x             6  2,613,973
    j43                      5,999,151     3,514,733    1.71x            53  2,250,774
    j44                      5,999,201     3,490,901    1.72x            74  2,034,370
    j45                      5,999,251     3,366,385    1.78x            80  1,882,456
    j46                      5,999,301     3,007,001    2.00x            69  1,573,782
    j47                      5,999,351     2,593,020    2.31x            55  1,248,242
    j48                      5,999,401     2,389,911    2.51x            53  1,054,299
    j49                      5,999,451     3,535,613    1.70x             6  2,615,189
    j50                      5,999,501     3,513,770    1.71x            53  2,243,807
    j51                      5,999,551     3,500,397    1.71x            73  2,072,550
    j52                      5,999,601     3,278,778    1.83x            73  1,814,417
    j53                      5,999,651     3,014,901    1.99x            70  1,565,880
    j54                      5,999,701     2,470,901    2.43x            50  1,207,516
    j55                      5,999,751     2,759,490    2.17x            72  1,281,935
    j56                      5,999,801     3,536,175    1.70x             6  2,605,885
    j57                      5,999,851     3,515,599    1.71x            54  2,240,390
    j58                      5,999,901     3,501,227    1.71x            73  2,067,301
    j59                      5,999,951     3,476,107    1.73x            87  1,941,266
    j60                      6,000,001     3,149,371    1.91x            76  1,661,458

    whole machine      without control  with control
    mean completion          5,998,526     3,111,776
    all done at tick         6,000,001     3,536,300
    page faults                120,000        70,387
    pages written out                0             0
    processor busy                2.0%          3.4%

    """

  with_tool(() => {
    expect run_command("--set memory=200 --set stay=200", input: crowd(60, 100, 20))
      == CommandResult { stdout: expected }
  })
}

// Runs a script without --moves, and fails if that takes more real memory than this.
fn report_within(bytes: Int, text: Str) -> Text {
  options = Options { file: none, moves: false, set: [] }
  tasks.isolated(limits: tasks.Limits { memory: bytes }, () => simulate_script(text, options))
}

test "a crowd that rotates often takes little real memory" {
  set_time_limit(120s)
  _ = report_within(1 << 20, "memory 2000\nstay 20000\npatience 20000\n" + crowd(40, 500, 100))
}

// A few jobs that touch a few pages each, but go on for long, in a machine that's too small.
fn drawn_long_script(seed: Int) -> Text {
  var rng = random.new(seed), text = "seed {seed}\n"
  for name in ["memory", "slice", "sample", "window", "review", "stay"] {
    text.add("{name} {rng.between(1, 8)}\n")
  }

  text.add("disk {1 << rng.below(12)}\n")
  if rng.chance(0.5) { text.add("patience {rng.between(1, 50)}\n") }
  for id in 0..rng.between(2, 6) {
    heading = "j{id} importance {rng.between(1, 3)} size {rng.below(9)} arrives {rng.below(50)}"
    body = "read 0-{rng.below(6)}\nwrite {rng.between(1, 3)} among 0-{rng.below(6)}"
    text.add(looping_job(heading, 1000, body))
  }

  text
}

test "without --moves, real memory follows the pages touched, however long the run" (seed: Int) {
  set_time_limit(120s)
  _ = report_within(128 << 10, drawn_long_script(seed))
}

test "a # in a name is part of the name" with scenarios {
  jobs = looping_job("tile#7 importance 100 arrives 5000 size 200", 1000, "read 0-199")
    + looping_job("other", 1000, "read 0-199")
  expected = """
    ticks to complete  without control  with control  speedup  times parked  ticks out  ticks held  size  measured
    tile#7                  19,993,847       214,948   93.02x             0          0           0   200       200
    other                   19,995,149       429,748   46.53x             1    204,898           0     0       200

    whole machine      without control  with control
    mean completion         19,994,498       322,348
    all done at tick        19,998,847       429,748
    page faults                399,973           599
    pages written out                0             0
    processor busy                2.0%         93.1%

    """

  with_tool(() => {
    expect run_command("", input: jobs) == CommandResult { stdout: expected }
  })
}

test "a # starts a comment only at the start of a word" with scenarios {
  jobs = "#two tiles\nmemory 8 #frames\njob tile#7\t# size 9\nread 0-3 #4-7\n"
    + "job tile#8 #arrives 500\nread 0-1\n"
  expected = """
    ticks to complete  without control  with control  speedup  times parked  ticks out
    tile#7                         302           302    1.00x             0          0
    tile#8                         201           201    1.00x             0          0

    whole machine      without control  with control
    mean completion                252           252
    all done at tick               302           302
    page faults                      6             6
    pages written out                0             0
    processor busy                2.0%          2.0%

    """

  with_tool(() => {
    expect run_command("", input: jobs) == CommandResult { stdout: expected }
    expect run_command("", input: "job a\nread 0-9#sheet\n") == refusal(
      1,
      "line 2: expected a page from 0 to 4294967295, or a rising range such as 10-19, but found '0-9#sheet'",
    )
  })
}

test "the first arrival counts as the last review" with scenarios {
  jobs = "window 1\nsample 250\n"
    + looping_job("a size 250 arrives 1000000", 1000, "read 0-1")
    + "job b size 100 arrives 1000000\nread 0\n"
  expected = """
         tick  job  move     its pages  running pages
    1,000,000  b    held           100     250 of 256
    1,002,100  b    started        100     100 of 256

    ticks to complete  without control  with control  speedup  times parked  ticks out  ticks held  size  measured
    a                            2,149         2,100    1.02x             0          0           0   250         2
    b                              101         2,151    0.05x             0          0       2,100   100         0

    whole machine      without control  with control
    mean completion              1,125         2,126
    all done at tick         1,002,149     1,002,151
    page faults                      3             3
    pages written out                0             0
    processor busy               93.1%         93.0%

    """

  with_tool(() => {
    expect run_command("--moves", input: jobs) == CommandResult { stdout: expected }
  })
}

test "processor busy is measured from the first arrival, and later idle time counts"
    with scenarios {
  jobs = looping_job("late arrives 100000900", 50, "read 0")
    + looping_job("early arrives 100000000", 150, "read 0")
  expected = """
    ticks to complete  without control  with control  speedup  times parked  ticks out
    late                           100           100    1.00x             0          0
    early                          200           200    1.00x             0          0

    whole machine      without control  with control
    mean completion                150           150
    all done at tick       100,001,000   100,001,000
    page faults                      2             2
    pages written out                0             0
    processor busy               20.0%         20.0%

    """

  with_tool(() => {
    expect run_command("", input: jobs) == CommandResult { stdout: expected }
  })
}
