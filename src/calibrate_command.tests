// Runs `calibrate` on a simulated machine.
import codec
import server/scenarios { CommandResult, check_all_or_nothing, run_command, write_file }
import ./camera { Arrangement, Color, Delays, Direction, Layout }
import ./command_rig { failure, saved, scan_with_stuck_bit, stall }
import ./main { with_machine }
import ./picture { Picture }
import ./report
import ./rig { Exposure, Pass, camera_of, plant_camera }
import ./stop_rig
import ./target

const calibrate_camera = "calibrate target.scan -t target.ppm -o camera.json"

fn refusal(message: Str) -> CommandResult {
  CommandResult { exit_code: 3, stderr: "zipscan: calibration refused: {message}\n" }
}

fn few_changes(color: Color) -> CommandResult {
  refusal(
    "the target has too few different rows to tell the {color.name} delay from this scan: use the one that `zipscan target` draws, or if the scan is clipped, keep the target and the tape from reaching 0 or 255"
  )
}

const distorted_blue = "the scan is too distorted to tell the blue delay to the nearest line: check that nothing is clipped, and that the tape before and after the target is plain"

const three_outputs: List<(Color, Int, Direction)> = [
  (:red, 0, :forward),
  (:green, 0, :forward),
  (:blue, 0, :forward),
]

// Blue has the last two.
const six_outputs: List<(Color, Int, Direction)> = [
  (:red, 1, :forward),
  (:green, 0, :backward),
  (:red, 0, :backward),
  (:green, 1, :forward),
  (:blue, 0, :forward),
  (:blue, 1, :backward),
]

const six_outputs_found = """
  delays in lines: red 0, green 4, blue 8
  output 0 (red, columns 16-31) runs forward
  output 1 (green, columns 0-15) runs backward
  output 2 (red, columns 0-15) runs backward
  output 3 (green, columns 16-31) runs forward
  output 4 (blue, columns 0-15) runs forward
  output 5 (blue, columns 16-31) runs backward

  """

// Each word of `cells` is `band` rows, in hex, with a bit for each sample. They repeat to fill the
// target's height.
fn cell_target(
  cells: Str,
  height: Int = 24,
  band: Int = 2,
  dark: u8 = 48,
  light: u8 = 112,
) -> Picture {
  rows = cells.words().map(word => codec.from_hex(word) else panic("it's hex"))
  rig.picture_of(rows[0].size * 8 / 3, height, (y, x, color) => {
    bit = 3 * x + Int(color)
    if (rows[y / band % rows.size][bit / 8] >> (7 - bit % 8)) & 1 == 1 { light } else { dark }
  })
}

// Halfway between a `cell_target`'s usual dark and light.
const gray: u8 = 80

// `seen` gives a color's sample on a line, at a column.
fn scan_by(
  outputs: [(Color, Int, Direction)],
  zone_width: Int,
  lines: Int,
  seen: fn(Int, Int, Color) -> u8,
) -> List<u8> {
  rig.scan(camera_of(outputs, zone_width), rig.lines(0, lines), first_counter: 32, tape: seen)
}

fn scan_of(pass: Pass, outputs: [(Color, Int, Direction)], lines: Int) -> List<u8> {
  zone_width = 3 * pass.print.width / outputs.size
  scan_by(outputs, zone_width, lines, (y, x, color) => pass.sample(y, x, color))
}

// Runs a test on a machine that has this target, a scan of it, and an old profile.
fn with_target(wiring: Arrangement, print: Picture, lines: [Int], scene: fn()) {
  with_machine(() => {
    write_file("target.ppm", print.to_ppm())
    write_file(
      "target.scan",
      rig.scan(wiring, lines, (y, x, color) => rig.tape_with(print, y, x, color)),
    )
    write_file("camera.json", "old")
    scene()
  })
}

// A refusal has to keep the old profile, and otherwise it has to save what it prints.
fn calibrate_once(print: Picture, scan: [u8]) -> CommandResult {
  write_file("target.ppm", print.to_ppm())
  write_file("target.scan", scan)
  write_file("camera.json", "old")
  outcome = run_command(calibrate_camera)
  if outcome.exit_code == 0 {
    expect outcome.stdout == report.calibration(Arrangement.from_profile(saved("camera.json")))
  } else {
    expect saved("camera.json") == "old".bytes
  }

  outcome
}

// This also tries the scan with letters for its second test samples. Any other refusal has to come
// first, and otherwise every output has to be named.
fn calibrate_from(print: Picture, scan: [u8]) -> CommandResult {
  lettered =
    rig.spoiled(scan, (_, edit outputs) => for edit sent in outputs { sent.second_test = 'a' })
  (outcome, faulty) = (calibrate_once(print, scan), calibrate_once(print, lettered))
  if outcome.exit_code == 0 {
    expect faulty.exit_code == 3 and faulty.stdout == ""
    for entry in outcome.stdout.lines()[1..] {
      expect faulty.stderr.contains("{entry.cut_text(" runs").0} has bits 1,3,7 stuck low")
    }
  } else {
    expect faulty == outcome
  }

  outcome
}

fn calibrate_pass(
  pass: Pass,
  outputs: [(Color, Int, Direction)],
  lines: Int = 42,
) -> CommandResult {
  calibrate_from(pass.print, scan_of(pass, outputs, lines))
}

// The command's files.

test "calibration saves a profile, and prints it" with scenarios {
  wiring = camera_of(
    [(:green, 0, :backward), (:blue, 0, :forward), (:red, 0, :backward)],
    16,
    Delays { red: 4, green: 2, blue: 0 },
  )
  with_target(wiring, target.standard(wiring.layout()), rig.lines(-2, 70), () => {
    expect run_command(calibrate_camera) == CommandResult {
      stdout: """
        delays in lines: red 4, green 2, blue 0
        output 0 (green, columns 0-15) runs backward
        output 1 (blue, columns 0-15) runs forward
        output 2 (red, columns 0-15) runs backward

        """,
    }

    expect Arrangement.from_profile(saved("camera.json")) == wiring
  })
}

test "inputs that can't be calibrated from" with scenarios {
  with_target(plant_camera(), rig.picture_of(32, 8, rig.noise_tape), [0, 1, 5], () => {
    expect run_command(calibrate_camera) == refusal("line 2 of the scan is lost")
    expect run_command("calibrate target.ppm -t target.ppm -o camera.json")
      == failure("target.ppm: it isn't a scan, since it doesn't begin with a ZIPSCAN1 header")
    expect run_command("calibrate target.scan -t target.scan -o camera.json")
      == failure("target.scan: it isn't a binary PPM picture (P6)")
    for input in ["target.scan", "target.ppm"] {
      expect run_command("calibrate target.scan -t target.ppm -o {input}")
        == failure("{input}: --out is one of the inputs")
    }

    write_file("target.ppm", rig.picture_of(31, 8, rig.noise_tape).to_ppm())
    expect run_command(calibrate_camera)
      == failure("target.scan: it's 32 pixels wide, but the target is 31")
    expect saved("camera.json") == "old".bytes
  })
}

test "a lost line is named, even if the scan is too short for the standard target" with scenarios {
  with_machine(() => {
    expect run_command("target --outputs 3 --zone-width 4 -o target.ppm") == CommandResult {}
    print = picture.from_ppm(saved("target.ppm"))
    expect (print.width, print.height) == (4, 64) and print.pixels.all(value => value is 32 | 224)
    lines = rig.lines(0, 9).filter(line => line != 5)
    scan = scan_with_stuck_bit(camera_of(three_outputs, 4), lines)
    expect calibrate_once(print, scan) == refusal("line 5 of the scan is lost")
  })
}

test "whatever fails, the profile is the old one or the whole new one" with scenarios {
  wiring = rig.any_camera(1, 8, Delays { red: 0, green: 1, blue: 2 }, 1)
  with_target(wiring, rig.picture_of(8, 4, rig.noise_tape), rig.lines(-1, 7), () => {
    check_all_or_nothing(calibrate_camera)
  })
}

test "a profile or a target that's being saved leaves no other file when it's stopped"
    with scenarios {
  wiring = rig.any_camera(1, 8, Delays { red: 0, green: 1, blue: 2 }, 1)
  with_target(wiring, rig.picture_of(8, 4, rig.noise_tape), rig.lines(-1, 7), () => {
    stop_rig.check_stops(calibrate_camera, "camera.json")
    stop_rig.check_stops("target --outputs 3 --zone-width 8 -o target.ppm", "target.ppm")
  })
}

// Measuring delays.

test "delays of 3.9 and 7.8 are 4 and 8, on a line or between two" with scenarios {
  cells = """
    b2c471b9de47 5e1b0d6fee70 645453cb3817 ce356d1c9511 1f2ebcc1928b 26b6b360e26a
    199e60a2298d 59367a1b846a 7a633c09c2fe b070741bac5f d53d7cd3bfc3 f9d15f15625a
    """

  with_machine(() => {
    expect calibrate_pass(
      Pass {
        print: cell_target(cells),
        starts: each([455, 845, 1235], [400, 790, 1180]),
        tape: gray,
      },
      [(:blue, 0, :forward), (:red, 0, :backward), (:green, 0, :forward)],
    )
      == CommandResult {
        stdout: """
          delays in lines: red 0, green 4, blue 8
          output 0 (blue, columns 0-15) runs forward
          output 1 (red, columns 0-15) runs backward
          output 2 (green, columns 0-15) runs forward

          """,
      }
  })
}

test "delays of 4.2 and 8.3 are 4 and 8" with scenarios {
  cells = """
    7e8265f6b3ff 10692686e113 28070699e8b7 30192d09fe43 46a11ef5b1cd f2c8d5f8b151
    5ed9e6a18f5d ecf1b84e6f1a 2ef769d79f2d bd399074458f 8f2918b675ae 6086f8169653
    """

  with_machine(() => {
    expect calibrate_pass(
      Pass { print: cell_target(cells), starts: [440, 860, 1270], tape: gray },
      [(:blue, 0, :backward), (:green, 0, :forward), (:red, 0, :forward)],
    )
      == CommandResult {
        stdout: """
          delays in lines: red 0, green 4, blue 8
          output 0 (blue, columns 0-15) runs backward
          output 1 (green, columns 0-15) runs forward
          output 2 (red, columns 0-15) runs forward

          """,
      }
  })
}

test "delays count from blue, when it sees the tape first" with scenarios {
  cells = """
    5e6087252a7ebef15a74dfbd 3cb9769c857f90c536b8359e 309e6f5114d3c8fe28f0ccd0
    c18e5728cb9a2108c26a6bb7 3d36e61fc66dde81f28b3a25 2c8ba9d7ffac2593544c8e20
    6790dbdc31ff858a6c24b958 6476382649511dcaba41b609 f962da55f45ff85820365c90
    e369870d9feedae113f85cb1 4cb4bbf5bacb19584ba291f2 b295f135ac3f8afbbd1470b0
    """

  with_machine(() => {
    expect calibrate_pass(
      Pass { print: cell_target(cells), starts: [1245, 855, 465], tape: gray },
      [
        (:red, 1, :forward),
        (:blue, 1, :backward),
        (:blue, 0, :forward),
        (:green, 0, :backward),
        (:green, 1, :forward),
        (:red, 0, :backward),
      ],
    )
      == CommandResult {
        stdout: """
          delays in lines: red 8, green 4, blue 0
          output 0 (red, columns 16-31) runs forward
          output 1 (blue, columns 16-31) runs backward
          output 2 (blue, columns 0-15) runs forward
          output 3 (green, columns 0-15) runs backward
          output 4 (green, columns 16-31) runs forward
          output 5 (red, columns 0-15) runs backward

          """,
      }
  })
}

test "a delay of 4.5 is refused, and its color is named" with scenarios {
  cells = """
    c017298083f1 7f5d0d85e7f8 2bd25d2f4b99 2b6efafbff32 e9b3432de558 4e3cbabf753d
    32ee49dbf7ae 0f023d368451 10a9daf6b239 f1a79a441276 d5ad380086a6 d01b2f692a13
    """

  with_machine(() => {
    expect calibrate_pass(
      Pass { print: cell_target(cells), starts: [425, 875, 1325], tape: gray },
      [(:green, 0, :forward), (:red, 0, :forward), (:blue, 0, :forward)],
    ) == refusal("a delay is too near halfway between two lines: green 4.50")
  })
}

// Ambiguous targets, and passes that are cut off.

test "an ambiguous target is refused, and the old profile is kept" with scenarios {
  print = rig.picture_of(32, 8, (y, x, color) => rig.noise_tape(y, x % 16, color))
  with_target(plant_camera(), print, rig.lines(-2, 15), () => {
    expect run_command(calibrate_camera) == refusal(
      "the target is ambiguous: output 0 fits green zone 0 forward from line 4 (100.0%) and green zone 1 forward from line 4 (100.0%) equally well"
    )
    expect saved("camera.json") == "old".bytes
  })
}

test "a target that begins halfway between two lines isn't ambiguous" with scenarios {
  cells = """
    a5622f4fd8754ceee394797d 3cc291052aeb1a2c55b92dcf 6d99c98d6c4ce2756b4e4952
    1d2395c299c4bfdb28aacf10 251306bc937ca54bea7909f1 14f4da4ed218638df805002c
    121613c3683e95b834419245 a28a5ef17734326aeb35bc6a 9b253284be659ce5e7806a6e
    2e4e4b62dff2b5f9f8605448 7caa5ed7ff4844e981ef7a6c ea7e2b9a5c66f9111f9bd557
    """

  with_machine(() => {
    expect calibrate_pass(
      Pass { print: cell_target(cells), starts: [450, 850, 1250], tape: gray },
      [
        (:blue, 0, :backward),
        (:green, 1, :backward),
        (:blue, 1, :backward),
        (:red, 1, :backward),
        (:red, 0, :backward),
        (:green, 0, :backward),
      ],
    )
      == CommandResult {
        stdout: """
          delays in lines: red 0, green 4, blue 8
          output 0 (blue, columns 0-15) runs backward
          output 1 (green, columns 16-31) runs backward
          output 2 (blue, columns 16-31) runs backward
          output 3 (red, columns 16-31) runs backward
          output 4 (red, columns 0-15) runs backward
          output 5 (green, columns 0-15) runs backward

          """,
      }
  })
}

test "a symmetric target is still ambiguous between two lines" with scenarios {
  cells = """
    0ffc26743eb4 280dfcbdf27d be392d90cd34 f90497f923f6 14e881810704 a12ee8a12e88
    f0e24d06dd2a 50912822d962 76d6e891f02e 3cbee5853514 ddb90ad24cdf baf2135cdf19
    """

  with_machine(() => {
    expect calibrate_pass(
      Pass { print: cell_target(cells), starts: [455, 845, 1235], tape: gray },
      [(:blue, 0, :backward), (:red, 0, :forward), (:green, 0, :forward)],
    )
      == refusal(
        "the target is ambiguous: output 2 fits green zone 0 forward from line 8 (100.0%) and green zone 0 backward from line 8 (100.0%) equally well"
      )
  })
}

// The target passes once, but it's so small that the noise on the tape also fits it by 50%.
test "a target that seems to have passed twice is only told that it may have" with scenarios {
  rows = [
    `Y2cg+([d'Yx$aq8k%>8ll7R#aY[\sIp~Xnnk7s9,4bYo=F!q`,
    `ED\_#P (zthR*-UZS)s-hCEpTQ9f(v*"BzwK@ +H;G=:Ja&!`,
  ]

  lines = [
    `QSSQSQOQPONONOMMSSMNMNQOPQSPOQOQMMPRMNRRPONQQNMO`,
    `MQNPOSRMPMNOOPNOQRSMMNOSRNPRRQRSRMMMRMNONNQNOPNS`,
    `PYOMgRR[NNYMMaRPkSM8SQ7SOaRM\RQpMSnNQ7NM,PQYMSFO`,
    `SEPO_NM QRtRM*QSZSSsROCRPTPNfPN*QNzRO@MQHSN=NPaP`,
    `SMQNOMOPQSPPSPMMQQNOMPPQPNPNQQROSMMQQRMSRPRMMOSR`,
    `ROMPMRMRONRORSRSNOSSNPPQNNPSOMQQPQRRQOQRSMQPSOSQ`,
    `SN2PR+QMdOSxPPqMQ%MMlQMROQYMMsSR~RNnOOsOP4SPoQQ!`,
    `PPDRN#OS(OPhQQ-SQSQQ-QMENPQRP(QP"ROwSQ OP;QQ:QO&`,
    `PMNSSNPNPOPPNROPPRPOONSPONNPMQSQNPMMPSQQRSMPMNNO`,
    `QQNNSPQNNQORSRNPNMRNSPPOMMOPQPQOMRSMNQORQROSQQOM`,
    `qOM=MSbSN9MRkRPXNMIQM[NO#ROlOO>PO8PQ$OQ'NQ(OPcOQ`,
    `!ROJSQGNO+PPKRRBOOvQQ9MOpPRhOR)MRUQORMMzPMPQS\QN`,
    `OPSSQNSQQORRQOMQPMNQQQSPQOPPPMRONSNSRPMSROSQQMNN`,
    `RQOPMOQQQPNRMQRQOQNMRQRQPSNRSRNPOOMSOQNRQNOONNSQ`,
    `PRPNNRPPNMPSSQSRSMQRSQMMMRPRQSSMSPPQRSSMSSSRSQON`,
  ]

  var scan = rig.scan_header(3, 16)
  for number, samples in lines {
    scan.extend(rig.record(32 + number, concat(["UUUaaa", samples])))
  }

  with_machine(() => {
    expect calibrate_from(
      Picture { width: 16, height: 2, pixels: concat([rows[0], rows[1]]) },
      scan,
    )
      == refusal(
        "the target is ambiguous: it may have passed twice, and green may have been measured on another pass than the rest"
      )
  })
}

fn scan_of_teeth(print: Picture, lines: Int) -> List<u8> {
  scan_by(
    six_outputs,
    16,
    lines,
    (y, x, color) => rig.tape_with(print, y - 2 - 4 * Int(color), x, color, :plain(gray)),
  )
}

test "a pass that's cut off for only the last outputs is refused" with scenarios {
  cells = """
    62af740a2f5fe8e0d1eab37a 9526c7282862a0ec518ff9ed 08e1a1e7da1341337db31a2a
    9a835bea9c68b171a1a5809c 3b352553c05d6bdf870721b8 5a6bca9bd93bd8beaf8eb8e6
    """

  print = cell_target(cells, height: 30, band: 1)
  with_machine(() => {
    expect calibrate_from(print, scan_of_teeth(print, 38)) == refusal(
      "output 4 saw the target at the very start or end of the scan, so part may be cut off"
    )
    expect calibrate_from(print, scan_of_teeth(print, 42))
      == CommandResult { stdout: six_outputs_found }
  })
}

// Clipping and other distortion.

test "a target that's pure black in places is accepted, since it doesn't clip both ways"
    with scenarios {
  cells = """
    fc52539940cbf5569e45a251 fc23fb6fb76f8d99933c3ddb 2cf29be5a6e9cc4baa0e3fbc
    532be64d49b39e02a50ddfe4 8e98cdecfd921db461d64229 c15c849892ca16e52f5d9007
    66aef826503fc23182569aa1 730fdaf6266e6047dcd08899 169978c7a271a23e550bab15
    5e1897e4318a9aa61d59ca11 bfeccc6623d20f070a161f32 2078f8bf794ffb11b2e8d1ac
    """

  print = cell_target(cells, dark: 0, light: 127)
  pass = Pass { print, starts: [230, 665, 1030], tape: gray }
  with_machine(() => {
    expect calibrate_pass(pass, six_outputs, lines: 38)
      == CommandResult { stdout: six_outputs_found }
  })
}

test "crushed blacks in only the last outputs don't get a delay of 8.35 saved as 9" with scenarios {
  cells = """
    1693bc4bf2a0e6dda53b1a75 cf6edd9ccd2be31119e5abcd d7df74f04cf98351a668c6d3
    182d602a8ca96f4a6f10bc0c 1ce294afd48a48af428a7b00 c07c14dca9b77a293b7bb393
    4c2b6ebbd22cda629dad5005 7135978c8b5aecbb65a66eff 7c33304d515a1d5c7984c285
    e4a615671d35930752db11af c8227d11526bf69ce8dde560 c012146e955bc8a290c922ce
    """

  exposures = [Exposure {}, Exposure {}, Exposure { tenths: 300, black: 108 }]
  pass = Pass { print: cell_target(cells), starts: [280, 680, 1115], tape: gray, exposures }
  with_machine(() => {
    expect calibrate_pass(pass, six_outputs, lines: 38) == refusal(distorted_blue)
  })
}

test "stripes that only follow the target don't get a delay of 3.65 saved as 3" with scenarios {
  print = cell_target("fffdb60006db0006db000492", height: 12)
  stripes = cell_target("db6924fff000db6000db6000", height: 1)
  scan = scan_by(
    [(:blue, 0, :backward), (:red, 0, :forward), (:green, 0, :forward)],
    32,
    26,
    (y, x, color) => {
      rig.blend(100 * y - [220, 585, 1020][Int(color)], row => {
        if row < 12 {
          rig.tape_with(print, row, x, color, :plain(gray))
        } else {
          stripes.value(x, 0, color)
        }
      })
    },
  )

  with_machine(() => {
    expect calibrate_from(print, scan) == refusal(distorted_blue)
  })
}

test "a target that's too short for its scan is told what to use" with scenarios {
  standard = target.standard(Layout { zones: 1, zone_width: 2048 })
  print =
    rig.picture_of(2048, 2, (y, x, color) => if y == 0 { standard.value(x, 0, color) } else { 32 })
  pass = Pass { print, starts: [430, 850, 1230] }
  with_machine(() => {
    expect calibrate_pass(Pass { ..pass, tape: 20 }, three_outputs, lines: 22)
      == few_changes(:green)

    expect calibrate_pass(pass, three_outputs, lines: 22).stdout
      .starts_with("delays in lines: red 0, green 4, blue 8\n")
  })
}

test "bars that clip one way are told what to change, and are accepted once they don't clip"
    with scenarios {
  standard = target.standard(Layout { zones: 1, zone_width: 2048 })
  print = rig.picture_of(2048, 8, (_, x, color) => standard.value(x, 0, color))
  (tape, black) = each((u8(20), 0), (u8(235), 85))
  pass = Pass { print, starts: [430, 860, 1230], tape }
  clipped = Pass { ..pass, exposures: [Exposure { tenths: 15, black }; 3] }
  with_machine(() => {
    expect calibrate_pass(clipped, three_outputs, lines: 28) == few_changes(:red)
    expect calibrate_pass(pass, three_outputs, lines: 28).stdout
      .starts_with("delays in lines: red 0, green 4, blue 8\n")
  })
}

// Wrong test samples, repeats and stalls.

test "a stuck bit doesn't get a delay of 4 saved as 5" with scenarios {
  print = target.standard(Layout { zones: 1, zone_width: 2048 })
  sound = scan_of(Pass { print, starts: [430, 830, 1230] }, three_outputs, lines: 84)
  scan = rig.spoiled(sound, (_, edit outputs) => {
    outputs[1].first_test |= 0x80  // The second test sample has that bit already.
    for edit pixel in outputs[1].pixels { pixel |= 0x80 }
  })

  with_machine(() => {
    expect calibrate_once(print, scan)
      == refusal("output 1 (green, columns 0-2047) has bit 7 stuck high on lines 0-83")
  })
}

test "one wrong test sample is refused, even on the last line" with scenarios {
  print = rig.picture_of(16, 12, rig.noise_tape)
  sound = scan_by(
    three_outputs,
    16,
    30,
    (y, x, color) => rig.tape_with(print, y - 3, x, color, :plain(gray)),
  )
  scan = rig.spoiled(sound, (line, edit outputs) => if line == 29 { outputs[2].first_test = 0xf1 })
  with_machine(() => {
    expect calibrate_once(print, scan) == refusal(
      "output 2 (blue, columns 0-15) has bit 2 stuck low and bits 5,7 stuck high on line 29"
    )
  })
}

test "calibration passes over repeats, and doesn't mention them" with scenarios {
  cells = """
    6de864675dff 072d6aac6b91 ea77cdb3b41a d13db2843f1c 2a7c52fed391 4eff07befbdd
    12e8c3939326 b45a4bfac6c7 416ae64ce97c 8f65eb0c4093 549bda1b78f2 54d79ead9c4e
    """

  wiring = camera_of(
    [(:green, 0, :forward), (:blue, 0, :backward), (:red, 0, :backward)],
    16,
    Delays { red: 0, green: 2, blue: 4 },
  )
  print = cell_target(cells)
  lines = (rig.lines(0, 36) + [1, 14, 14]).sorted()
  scan =
    rig.scan(wiring, lines, (y, x, color) => rig.tape_with(print, y - 3, x, color, :plain(gray)))
  with_machine(() => {
    expect calibrate_from(print, scan) == CommandResult {
      stdout: """
        delays in lines: red 0, green 2, blue 4
        output 0 (green, columns 0-15) runs forward
        output 1 (blue, columns 0-15) runs backward
        output 2 (red, columns 0-15) runs backward

        """,
    }
  })
}

test "a stall of 10 lines doesn't get a delay of 100 saved as 90" with scenarios {
  wiring = rig.any_camera(1, 16, Delays { red: 0, green: 100, blue: 200 }, 1)
  print = target.standard(wiring.layout())
  scan = rig.stalled_scan(wiring, 280, 80, 10, (y, x, color) => {
    rig.tape_with(print, y - 4, x, color) + rig.noise_tape(y, x, color) % 2
  })

  with_machine(() => {
    expect calibrate_from(print, scan) == stall("target.scan", 80)
  })
}
