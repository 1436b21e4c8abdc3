// These tests run the real main on a simulated machine.
import codec
import file_details
import random
import server/scenarios {
  CommandResult, check_all_or_nothing, read_file_bytes, run_command, start_command, write_file,
}
import sockets { FakeSignals, Signals }
import tasks
import unix { FakeProcess, Process }
import ./camera { Delays }
import ./png_rig
import ./rig { Exposure, Pass, plant_camera }
import ./stop_rig

// Runs a test on a machine that has the camera's profile, and a scan with these lines.
fn with_scan(lines: [Int], scene: fn()) {
  scenarios.run(main, autostart: false, () => {
    write_file("camera.json", plant_camera().to_profile())
    write_file("tape.scan", rig.scan(plant_camera(), lines, rig.noise_tape))
    scene()
  })
}

fn saved(path: Str) -> List<u8> { read_file_bytes(path) else panic("{path} should be there") }

fn failure(message: Str) -> CommandResult {
  CommandResult { exit_code: 2, stderr: "zipscan: {message}\n" }
}

const assemble_tape = "assemble tape.scan -p camera.json -o tape.pam"

test "a clean scan is assembled" with scenarios {
  with_scan(rig.lines(0, 10), () => {
    expect run_command(assemble_tape) == CommandResult {
      stdout: """
        picture: 32 x 14, with 8 incomplete rows
        incomplete: rows 0-1, without red, green
        incomplete: rows 2-3, without red
        incomplete: rows 10-11, without blue
        incomplete: rows 12-13, without green, blue

        """,
    }

    header = "P7\nWIDTH 32\nHEIGHT 14\nDEPTH 4\nMAXVAL 255\nTUPLTYPE RGB_ALPHA\nENDHDR\n"
    pam = saved("tape.pam")
    expect pam.starts_with(header) and pam.size == header.size + 32 * 14 * 4

    // Row 4 is the first that's complete, and has the place that red saw on line 0.
    at = header.size + 4 * (4 * 32 + 21)
    expect pam[at..at + 4] == camera.Color.all.map(color => rig.noise_tape(0, 21, color)) + [255]
  })
}

test "lost lines are reported, and the picture is still saved" with scenarios {
  with_scan(rig.lines(0, 20).filter(line => line != 9), () => {
    write_file("tape.scan", saved("tape.scan") + [1, 2, 3])
    expect run_command(assemble_tape) == CommandResult {
      exit_code: 1,
      stdout: """
        picture: 32 x 24, with 11 incomplete rows
        lost: line 9
        damaged: 1 record
        incomplete: rows 0-1, without red, green
        incomplete: rows 2-3, without red
        incomplete: row 9, without blue
        incomplete: row 11, without green
        incomplete: row 13, without red
        incomplete: rows 20-21, without blue
        incomplete: rows 22-23, without green, blue

        """,
    }

    expect saved("tape.pam").starts_with("P7\nWIDTH 32\nHEIGHT 24\n")
  })
}

test "faulty outputs are reported, and their values are kept" with scenarios {
  with_scan([], () => {
    outputs: List<camera.Route> = [
      camera.Route { color: :blue, zone: 0, direction: :forward },
      camera.Route { color: :red, zone: 0, direction: :backward },
      camera.Route { color: :green, zone: 0, direction: :forward },
    ]

    delays = Delays { red: 0, green: 0, blue: 0 }
    write_file("camera.json", Arrangement { zone_width: 2, delays, outputs }.to_profile())
    sent: [u8] = [0x55, 0x51, 0x55, 0xaa, 0xaa, 0xaa, 1, 2, 77, 3, 8, 77]
    records = rig.lines(0, 64).flat_map(line => rig.record(line, sent))
    write_file("tape.scan", rig.scan_header(3, 2) + records)
    expect run_command(assemble_tape) == CommandResult {
      exit_code: 1,
      stdout: """
        picture: 2 x 64, with 0 incomplete rows
        faulty: output 1 (red, columns 0-1) has bit 2 stuck low on lines 0-63
        faulty: output 2 (green, columns 0-1) is frozen at 77 on lines 0-63

        """,
    }

    expect saved("tape.pam").ends_with([8, 77, 1, 255, 2, 77, 3, 255])
  })
}

test "a scan that's refused partway leaves the old picture" with scenarios {
  with_scan([0, 1, 2, 50], () => {
    write_file("tape.pam", "old")
    expect run_command("{assemble_tape} --max-gap 46") == failure(
      "tape.scan: the line counter jumps from 2 to 50, so the camera may have restarted. If that many lines were lost, raise --max-gap"
    )

    expect saved("tape.pam") == "old".bytes
    expect run_command("{assemble_tape} --max-gap 47").exit_code == 1
  })
}

test "a run whose report is lost doesn't pass as clean" with scenarios {
  with_scan([0], () => {
    process = start_command(assemble_tape)
    process.close_output()
    expect process.wait_for_exit(1m) == 2
    expect saved("tape.pam").starts_with("P7")
  })
}

test "inputs that can't be assembled" with scenarios {
  with_scan([0], () => {
    write_file("other.json", rig.any_camera(1, 32, plant_camera().delays, 1).to_profile())
    expect run_command("assemble tape.scan -p other.json -o tape.pam") == failure(
      "tape.scan: it has 6 outputs of 16 pixels, but the profile is for 3 outputs of 32 pixels"
    )
    expect run_command("assemble gone -p camera.json -o tape.pam")
      == failure("gone: no such file or folder")
    expect run_command("assemble camera.json -p camera.json -o tape.pam")
      == failure("camera.json: it isn't a scan, since it doesn't begin with a ZIPSCAN1 header")
    expect run_command("assemble tape.scan -p tape.scan -o tape.pam").stderr
      .starts_with("zipscan: tape.scan: it isn't a valid profile: ")
    expect read_file_bytes("tape.pam") is none
  })
}

test "assembly doesn't overwrite its inputs" with scenarios {
  input = each("tape.scan", "camera.json")
  with_scan([0], () => {
    before = saved(input)
    expect run_command("assemble tape.scan -p camera.json -o ./{input}")
      == failure("./{input}: --out is one of the inputs")
    expect saved(input) == before
  })
}

test "a changed byte never lets a scan pass as clean" (position: u16, change: u8) with scenarios {
  with_scan(rig.lines(0, 4), () => {
    var scan = saved("tape.scan")
    scan[Int(position) % scan.size] ^= max(change, 1)
    write_file("tape.scan", scan)
    expect run_command(assemble_tape).exit_code
      == if Int(position) % scan.size < 12 { 2 } else { 1 }
  })
}

test "whatever fails, the picture is the old one or the whole new one" with scenarios {
  with_scan(rig.lines(0, 6), () => {
    write_file("tape.pam", "old")
    check_all_or_nothing(assemble_tape)
  })
}

test "whenever it's asked to stop, assembly leaves the picture that's in place, and no other file"
    with scenarios {
  with_scan(rig.lines(0, 6), () => {
    scenarios.main_host()
      .run_function(() => file_details.make_symlink("tape.pam", "link.pam") catch _ {
        panic("the name is free")
      })

    out = each("tape.pam", "link.pam")
    stop_rig.check_stops("assemble tape.scan -p camera.json -o {out}", "tape.pam")
  })
}

test "a target is as wide as the camera" with scenarios {
  with_scan([], () => {
    expect run_command("target --outputs 9 --zone-width 35 -o target.ppm") == CommandResult {}
    drawn = picture.from_ppm(saved("target.ppm"))
    expect (drawn.width, drawn.height) == (105, 64)
    refused = run_command("target --outputs {each(0, 4)} --zone-width 35 -o target.ppm")
    expect refused.exit_code == 2 and refused.stderr.contains("multiple of 3")
  })
}

// Runs a test on a machine that has this target, a scan of it, and an old profile.
fn with_target(wiring: Arrangement, print: picture.Picture, lines: [Int], scene: fn()) {
  scenarios.run(main, autostart: false, () => {
    write_file("target.ppm", print.to_ppm())
    write_file(
      "target.scan",
      rig.scan(wiring, lines, (y, x, color) => rig.tape_with(print, y, x, color)),
    )
    write_file("camera.json", "old")
    scene()
  })
}

const calibrate_camera = "calibrate target.scan -t target.ppm -o camera.json"

test "calibration saves a profile, and prints it" with scenarios {
  outputs: List<camera.Route> = [
    camera.Route { color: :green, zone: 0, direction: :backward },
    camera.Route { color: :blue, zone: 0, direction: :forward },
    camera.Route { color: :red, zone: 0, direction: :backward },
  ]

  wiring = Arrangement { zone_width: 16, delays: Delays { red: 4, green: 2, blue: 0 }, outputs }
  with_target(wiring, target.standard(wiring.layout()), rig.lines(-2, 70), () => {
    expect run_command(calibrate_camera) == CommandResult {
      stdout: """
        delays in lines: red 4, green 2, blue 0
        output 0 (green, columns 0-15) runs backward
        output 1 (blue, columns 0-15) runs forward
        output 2 (red, columns 0-15) runs backward

        """,
    }

    expect Arrangement.from_profile(saved("camera.json")) == wiring
  })
}

fn refusal(message: Str) -> CommandResult {
  CommandResult { exit_code: 3, stderr: "zipscan: calibration refused: {message}\n" }
}

test "an ambiguous target is refused, and the old profile is kept" with scenarios {
  print = rig.picture_of(32, 8, (y, x, color) => rig.noise_tape(y, x % 16, color))
  with_target(plant_camera(), print, rig.lines(-2, 15), () => {
    expect run_command(calibrate_camera) == refusal(
      "the target is ambiguous: output 0 fits green zone 0 forward from line 4 (100.0%) and green zone 1 forward from line 4 (100.0%) equally well"
    )
    expect saved("camera.json") == "old".bytes
  })
}

test "inputs that can't be calibrated from" with scenarios {
  with_target(plant_camera(), rig.picture_of(32, 8, rig.noise_tape), [0, 1, 5], () => {
    expect run_command(calibrate_camera) == refusal("line 2 of the scan is lost")
    expect run_command("calibrate target.ppm -t target.ppm -o camera.json")
      == failure("target.ppm: it isn't a scan, since it doesn't begin with a ZIPSCAN1 header")
    expect run_command("calibrate target.scan -t target.scan -o camera.json")
      == failure("target.scan: it isn't a binary PPM picture (P6)")
    for input in ["target.scan", "target.ppm"] {
      expect run_command("calibrate target.scan -t target.ppm -o {input}")
        == failure("{input}: --out is one of the inputs")
    }

    write_file("target.ppm", rig.picture_of(31, 8, rig.noise_tape).to_ppm())
    expect run_command(calibrate_camera)
      == failure("target.scan: it's 32 pixels wide, but the target is 31")
    expect saved("camera.json") == "old".bytes
  })
}

test "whatever fails, the profile is the old one or the whole new one" with scenarios {
  wiring = rig.any_camera(1, 8, Delays { red: 0, green: 1, blue: 2 }, 1)
  with_target(wiring, rig.picture_of(8, 4, rig.noise_tape), rig.lines(-1, 7), () => {
    check_all_or_nothing(calibrate_camera)
  })
}

test "a profile or a target that's being saved leaves no other file when it's stopped"
    with scenarios {
  wiring = rig.any_camera(1, 8, Delays { red: 0, green: 1, blue: 2 }, 1)
  with_target(wiring, rig.picture_of(8, 4, rig.noise_tape), rig.lines(-1, 7), () => {
    stop_rig.check_stops(calibrate_camera, "camera.json")
    stop_rig.check_stops("target --outputs 3 --zone-width 8 -o target.ppm", "target.ppm")
  })
}

// Each word of `cells` is `band` rows, in hex, with a bit for each sample. They repeat to fill the
// target's height.
fn cell_target(
  cells: Str,
  height: Int = 24,
  band: Int = 2,
  dark: u8 = 48,
  light: u8 = 112,
) -> picture.Picture {
  rows = cells.words().map(word => codec.from_hex(word) else panic("it's hex"))
  rig.picture_of(rows[0].size * 8 / 3, height, (y, x, color) => {
    bit = 3 * x + Int(color)
    if (rows[y / band % rows.size][bit / 8] >> (7 - bit % 8)) & 1 == 1 { light } else { dark }
  })
}

// Halfway between a `cell_target`'s usual dark and light.
const gray: u8 = 80

// Each of `outputs` is a color, a zone and a direction.
fn camera_of(
  outputs: [(camera.Color, Int, camera.Direction)],
  zone_width: Int,
  delays: Delays = Delays { red: 0, green: 0, blue: 0 },
) -> Arrangement {
  routes = outputs.map(((color, zone, direction)) => camera.Route { color, zone, direction })
  Arrangement { zone_width, delays, outputs: routes }
}

// `seen` gives a color's sample on a line, at a column.
fn scan_by(
  outputs: [(camera.Color, Int, camera.Direction)],
  zone_width: Int,
  lines: Int,
  seen: fn(Int, Int, camera.Color) -> u8,
) -> List<u8> {
  rig.scan(camera_of(outputs, zone_width), rig.lines(0, lines), first_counter: 32, tape: seen)
}

fn scan_of(pass: Pass, outputs: [(camera.Color, Int, camera.Direction)], lines: Int) -> List<u8> {
  zone_width = 3 * pass.print.width / outputs.size
  scan_by(outputs, zone_width, lines, (y, x, color) => pass.sample(y, x, color))
}

fn calibrate_pass(
  pass: Pass,
  outputs: [(camera.Color, Int, camera.Direction)],
  lines: Int = 42,
) -> CommandResult {
  calibrate_from(pass.print, scan_of(pass, outputs, lines))
}

// This also tries the scan with letters for its second test samples. Any other refusal has to come
// first, and otherwise every output has to be named.
fn calibrate_from(print: picture.Picture, scan: [u8]) -> CommandResult {
  outputs = Int(scan.load_le16(8))
  lettered = spoiled(scan, (_, edit sent) => for at in outputs..2 * outputs { sent[at] = 'a' })
  (outcome, faulty) = (calibrate_once(print, scan), calibrate_once(print, lettered))
  if outcome.exit_code == 0 {
    expect faulty.exit_code == 3 and faulty.stdout == ""
    for entry in outcome.stdout.lines()[1..] {
      expect faulty.stderr.contains("{entry.cut_text(" runs").0} has bits 1,3,7 stuck low")
    }
  } else {
    expect faulty == outcome
  }

  outcome
}

// A refusal has to keep the old profile, and otherwise it has to save what it prints.
fn calibrate_once(print: picture.Picture, scan: [u8]) -> CommandResult {
  write_file("target.ppm", print.to_ppm())
  write_file("target.scan", scan)
  write_file("camera.json", "old")
  outcome = run_command(calibrate_camera)
  if outcome.exit_code == 0 {
    expect outcome.stdout == report.calibration(Arrangement.from_profile(saved("camera.json")))
  } else {
    expect saved("camera.json") == "old".bytes
  }

  outcome
}

test "delays of 3.9 and 7.8 are 4 and 8, on a line or between two" with scenarios {
  cells = """
    b2c471b9de47 5e1b0d6fee70 645453cb3817 ce356d1c9511 1f2ebcc1928b 26b6b360e26a
    199e60a2298d 59367a1b846a 7a633c09c2fe b070741bac5f d53d7cd3bfc3 f9d15f15625a
    """

  with_scan([], () => {
    expect calibrate_pass(
      Pass {
        print: cell_target(cells),
        starts: each([455, 845, 1235], [400, 790, 1180]),
        tape: gray,
      },
      [(:blue, 0, :forward), (:red, 0, :backward), (:green, 0, :forward)],
    )
      == CommandResult {
        stdout: """
          delays in lines: red 0, green 4, blue 8
          output 0 (blue, columns 0-15) runs forward
          output 1 (red, columns 0-15) runs backward
          output 2 (green, columns 0-15) runs forward

          """,
      }
  })
}

test "delays of 4.2 and 8.3 are 4 and 8" with scenarios {
  cells = """
    7e8265f6b3ff 10692686e113 28070699e8b7 30192d09fe43 46a11ef5b1cd f2c8d5f8b151
    5ed9e6a18f5d ecf1b84e6f1a 2ef769d79f2d bd399074458f 8f2918b675ae 6086f8169653
    """

  with_scan([], () => {
    expect calibrate_pass(
      Pass { print: cell_target(cells), starts: [440, 860, 1270], tape: gray },
      [(:blue, 0, :backward), (:green, 0, :forward), (:red, 0, :forward)],
    )
      == CommandResult {
        stdout: """
          delays in lines: red 0, green 4, blue 8
          output 0 (blue, columns 0-15) runs backward
          output 1 (green, columns 0-15) runs forward
          output 2 (red, columns 0-15) runs forward

          """,
      }
  })
}

test "delays count from blue, when it sees the tape first" with scenarios {
  cells = """
    5e6087252a7ebef15a74dfbd 3cb9769c857f90c536b8359e 309e6f5114d3c8fe28f0ccd0
    c18e5728cb9a2108c26a6bb7 3d36e61fc66dde81f28b3a25 2c8ba9d7ffac2593544c8e20
    6790dbdc31ff858a6c24b958 6476382649511dcaba41b609 f962da55f45ff85820365c90
    e369870d9feedae113f85cb1 4cb4bbf5bacb19584ba291f2 b295f135ac3f8afbbd1470b0
    """

  with_scan([], () => {
    expect calibrate_pass(
      Pass { print: cell_target(cells), starts: [1245, 855, 465], tape: gray },
      [
        (:red, 1, :forward),
        (:blue, 1, :backward),
        (:blue, 0, :forward),
        (:green, 0, :backward),
        (:green, 1, :forward),
        (:red, 0, :backward),
      ],
    )
      == CommandResult {
        stdout: """
          delays in lines: red 8, green 4, blue 0
          output 0 (red, columns 16-31) runs forward
          output 1 (blue, columns 16-31) runs backward
          output 2 (blue, columns 0-15) runs forward
          output 3 (green, columns 0-15) runs backward
          output 4 (green, columns 16-31) runs forward
          output 5 (red, columns 0-15) runs backward

          """,
      }
  })
}

test "a target that begins halfway between two lines isn't ambiguous" with scenarios {
  cells = """
    a5622f4fd8754ceee394797d 3cc291052aeb1a2c55b92dcf 6d99c98d6c4ce2756b4e4952
    1d2395c299c4bfdb28aacf10 251306bc937ca54bea7909f1 14f4da4ed218638df805002c
    121613c3683e95b834419245 a28a5ef17734326aeb35bc6a 9b253284be659ce5e7806a6e
    2e4e4b62dff2b5f9f8605448 7caa5ed7ff4844e981ef7a6c ea7e2b9a5c66f9111f9bd557
    """

  with_scan([], () => {
    expect calibrate_pass(
      Pass { print: cell_target(cells), starts: [450, 850, 1250], tape: gray },
      [
        (:blue, 0, :backward),
        (:green, 1, :backward),
        (:blue, 1, :backward),
        (:red, 1, :backward),
        (:red, 0, :backward),
        (:green, 0, :backward),
      ],
    )
      == CommandResult {
        stdout: """
          delays in lines: red 0, green 4, blue 8
          output 0 (blue, columns 0-15) runs backward
          output 1 (green, columns 16-31) runs backward
          output 2 (blue, columns 16-31) runs backward
          output 3 (red, columns 16-31) runs backward
          output 4 (red, columns 0-15) runs backward
          output 5 (green, columns 0-15) runs backward

          """,
      }
  })
}

test "a delay of 4.5 is refused, and its color is named" with scenarios {
  cells = """
    c017298083f1 7f5d0d85e7f8 2bd25d2f4b99 2b6efafbff32 e9b3432de558 4e3cbabf753d
    32ee49dbf7ae 0f023d368451 10a9daf6b239 f1a79a441276 d5ad380086a6 d01b2f692a13
    """

  with_scan([], () => {
    expect calibrate_pass(
      Pass { print: cell_target(cells), starts: [425, 875, 1325], tape: gray },
      [(:green, 0, :forward), (:red, 0, :forward), (:blue, 0, :forward)],
    ) == refusal("a delay is too near halfway between two lines: green 4.50")
  })
}

test "a symmetric target is still ambiguous between two lines" with scenarios {
  cells = """
    0ffc26743eb4 280dfcbdf27d be392d90cd34 f90497f923f6 14e881810704 a12ee8a12e88
    f0e24d06dd2a 50912822d962 76d6e891f02e 3cbee5853514 ddb90ad24cdf baf2135cdf19
    """

  with_scan([], () => {
    expect calibrate_pass(
      Pass { print: cell_target(cells), starts: [455, 845, 1235], tape: gray },
      [(:blue, 0, :backward), (:red, 0, :forward), (:green, 0, :forward)],
    )
      == refusal(
        "the target is ambiguous: output 2 fits green zone 0 forward from line 8 (100.0%) and green zone 0 backward from line 8 (100.0%) equally well"
      )
  })
}

// The target passes once, but it's so small that the noise on the tape also fits it by 50%.
test "a target that seems to have passed twice is only told that it may have" with scenarios {
  rows = [
    `Y2cg+([d'Yx$aq8k%>8ll7R#aY[\sIp~Xnnk7s9,4bYo=F!q`,
    `ED\_#P (zthR*-UZS)s-hCEpTQ9f(v*"BzwK@ +H;G=:Ja&!`,
  ]

  lines = [
    `QSSQSQOQPONONOMMSSMNMNQOPQSPOQOQMMPRMNRRPONQQNMO`,
    `MQNPOSRMPMNOOPNOQRSMMNOSRNPRRQRSRMMMRMNONNQNOPNS`,
    `PYOMgRR[NNYMMaRPkSM8SQ7SOaRM\RQpMSnNQ7NM,PQYMSFO`,
    `SEPO_NM QRtRM*QSZSSsROCRPTPNfPN*QNzRO@MQHSN=NPaP`,
    `SMQNOMOPQSPPSPMMQQNOMPPQPNPNQQROSMMQQRMSRPRMMOSR`,
    `ROMPMRMRONRORSRSNOSSNPPQNNPSOMQQPQRRQOQRSMQPSOSQ`,
    `SN2PR+QMdOSxPPqMQ%MMlQMROQYMMsSR~RNnOOsOP4SPoQQ!`,
    `PPDRN#OS(OPhQQ-SQSQQ-QMENPQRP(QP"ROwSQ OP;QQ:QO&`,
    `PMNSSNPNPOPPNROPPRPOONSPONNPMQSQNPMMPSQQRSMPMNNO`,
    `QQNNSPQNNQORSRNPNMRNSPPOMMOPQPQOMRSMNQORQROSQQOM`,
    `qOM=MSbSN9MRkRPXNMIQM[NO#ROlOO>PO8PQ$OQ'NQ(OPcOQ`,
    `!ROJSQGNO+PPKRRBOOvQQ9MOpPRhOR)MRUQORMMzPMPQS\QN`,
    `OPSSQNSQQORRQOMQPMNQQQSPQOPPPMRONSNSRPMSROSQQMNN`,
    `RQOPMOQQQPNRMQRQOQNMRQRQPSNRSRNPOOMSOQNRQNOONNSQ`,
    `PRPNNRPPNMPSSQSRSMQRSQMMMRPRQSSMSPPQRSSMSSSRSQON`,
  ]

  var scan = rig.scan_header(3, 16)
  for number, samples in lines {
    scan.extend(rig.record(32 + number, concat(["UUUaaa", samples])))
  }

  with_scan([], () => {
    expect calibrate_from(
      picture.Picture { width: 16, height: 2, pixels: concat([rows[0], rows[1]]) },
      scan,
    )
      == refusal(
        "the target is ambiguous: it may have passed twice, and green may have been measured on another pass than the rest"
      )
  })
}

// Blue has the last two.
const six_outputs: List<(camera.Color, Int, camera.Direction)> = [
  (:red, 1, :forward),
  (:green, 0, :backward),
  (:red, 0, :backward),
  (:green, 1, :forward),
  (:blue, 0, :forward),
  (:blue, 1, :backward),
]

const six_outputs_found = """
  delays in lines: red 0, green 4, blue 8
  output 0 (red, columns 16-31) runs forward
  output 1 (green, columns 0-15) runs backward
  output 2 (red, columns 0-15) runs backward
  output 3 (green, columns 16-31) runs forward
  output 4 (blue, columns 0-15) runs forward
  output 5 (blue, columns 16-31) runs backward

  """

test "a target that's pure black in places is accepted, since it doesn't clip both ways"
    with scenarios {
  cells = """
    fc52539940cbf5569e45a251 fc23fb6fb76f8d99933c3ddb 2cf29be5a6e9cc4baa0e3fbc
    532be64d49b39e02a50ddfe4 8e98cdecfd921db461d64229 c15c849892ca16e52f5d9007
    66aef826503fc23182569aa1 730fdaf6266e6047dcd08899 169978c7a271a23e550bab15
    5e1897e4318a9aa61d59ca11 bfeccc6623d20f070a161f32 2078f8bf794ffb11b2e8d1ac
    """

  print = cell_target(cells, dark: 0, light: 127)
  pass = Pass { print, starts: [230, 665, 1030], tape: gray }
  with_scan([], () => {
    expect calibrate_pass(pass, six_outputs, lines: 38)
      == CommandResult { stdout: six_outputs_found }
  })
}

fn scan_of_teeth(print: picture.Picture, lines: Int) -> List<u8> {
  scan_by(
    six_outputs,
    16,
    lines,
    (y, x, color) => rig.tape_with(print, y - 2 - 4 * Int(color), x, color, :plain(gray)),
  )
}

test "a pass that's cut off for only the last outputs is refused" with scenarios {
  cells = """
    62af740a2f5fe8e0d1eab37a 9526c7282862a0ec518ff9ed 08e1a1e7da1341337db31a2a
    9a835bea9c68b171a1a5809c 3b352553c05d6bdf870721b8 5a6bca9bd93bd8beaf8eb8e6
    """

  print = cell_target(cells, height: 30, band: 1)
  with_scan([], () => {
    expect calibrate_from(print, scan_of_teeth(print, 38)) == refusal(
      "output 4 saw the target at the very start or end of the scan, so part may be cut off"
    )
    expect calibrate_from(print, scan_of_teeth(print, 42))
      == CommandResult { stdout: six_outputs_found }
  })
}

const distorted_blue = "the scan is too distorted to tell the blue delay to the nearest line: check that nothing is clipped, and that the tape before and after the target is plain"

test "crushed blacks in only the last outputs don't get a delay of 8.35 saved as 9" with scenarios {
  cells = """
    1693bc4bf2a0e6dda53b1a75 cf6edd9ccd2be31119e5abcd d7df74f04cf98351a668c6d3
    182d602a8ca96f4a6f10bc0c 1ce294afd48a48af428a7b00 c07c14dca9b77a293b7bb393
    4c2b6ebbd22cda629dad5005 7135978c8b5aecbb65a66eff 7c33304d515a1d5c7984c285
    e4a615671d35930752db11af c8227d11526bf69ce8dde560 c012146e955bc8a290c922ce
    """

  exposures = [Exposure {}, Exposure {}, Exposure { tenths: 300, black: 108 }]
  pass = Pass { print: cell_target(cells), starts: [280, 680, 1115], tape: gray, exposures }
  with_scan([], () => {
    expect calibrate_pass(pass, six_outputs, lines: 38) == refusal(distorted_blue)
  })
}

test "stripes that only follow the target don't get a delay of 3.65 saved as 3" with scenarios {
  print = cell_target("fffdb60006db0006db000492", height: 12)
  stripes = cell_target("db6924fff000db6000db6000", height: 1)
  scan = scan_by(
    [(:blue, 0, :backward), (:red, 0, :forward), (:green, 0, :forward)],
    32,
    26,
    (y, x, color) => {
      rig.blend(100 * y - [220, 585, 1020][Int(color)], row => {
        if row < 12 {
          rig.tape_with(print, row, x, color, :plain(gray))
        } else {
          stripes.value(x, 0, color)
        }
      })
    },
  )

  with_scan([], () => {
    expect calibrate_from(print, scan) == refusal(distorted_blue)
  })
}

const frame_tape = "frames tape.scan -p camera.json -o frames"

// Runs a test on a scan of 4-pixel lines, whose output 0 has bit 6 stuck high. `spoil` may change
// what's sent on each line.
fn with_stuck_bit(lines: [Int], spoil: fn(Int, edit [u8]), scene: fn()) {
  outputs: List<camera.Route> = [
    camera.Route { color: :red, zone: 0, direction: :forward },
    camera.Route { color: :blue, zone: 0, direction: :backward },
    camera.Route { color: :green, zone: 0, direction: :forward },
  ]

  wiring = Arrangement { zone_width: 4, delays: Delays { red: 0, green: 4, blue: 8 }, outputs }
  with_stuck_bit_on(wiring, lines, spoil, scene)
}

fn with_stuck_bit_on(wiring: Arrangement, lines: [Int], spoil: fn(Int, edit [u8]), scene: fn()) {
  var scan = rig.scan_header(3, 4)
  for line in lines {
    var sent = rig.with_test_samples(3, rig.read_line(wiring, line, rig.noise_tape))
    sent[3] |= 0x40
    spoil(line, edit sent)
    scan.extend(rig.record(32 + line, sent))
  }

  with_scan([], () => {
    write_file("camera.json", wiring.to_profile())
    write_file("tape.scan", scan)
    scene()
  })
}

// Expects these lines after assembly's report, and just those frames, with the picture's own rows.
// Every simulated machine has a folder called data.
fn check_frames(options: Str, listing: Str) {
  assembled = run_command(assemble_tape)
  printed = "{assembled.stdout}{listing}\n"
  expect run_command("{frame_tape} {options}") == CommandResult { ..assembled, stdout: printed }
  expect saved("frames/report.txt") == printed.bytes
  pam = saved("tape.pam")
  (header, some(pixels)) = pam.cut_bytes("ENDHDR\n") else panic("it's a PAM")
  var names = List<Text>()
  for line in listing.lines()[1..] {
    (name, some(rest)) = line.cut_text(": rows ") else panic("it's a frame's line")
    rows = RowsOption.read(rest.cut(';').0)?.span else panic("it has rows")
    frame = png_rig.decode(saved("frames/{name}"))
    size = 4 * frame.width
    expect header.contains("WIDTH {frame.width}\n")
    expect frame.rows.flat_map(row => row) == pixels[rows.start * size..rows.end * size]
    names.push(name)
  }

  expect stop_rig.names("frames") == names + ["report.txt"]
  expect stop_rig.names() == ["camera.json", "data", "frames", "tape.pam", "tape.scan"]
}

test "a picture is cut into frames, once" with scenarios {
  with_stuck_bit(
    rig.lines(0, 17),
    (_, _) => {},
    () => {
      check_frames(
        "--height 8",
        """
          frames: 4 of 4 saved
          frame-000000.png: rows 0-7; 8 incomplete
          frame-000001.png: rows 8-15; 0 incomplete; faulty outputs 0
          frame-000002.png: rows 16-23; 7 incomplete; faulty outputs 0
          frame-000003.png: rows 24-24; 1 incomplete; faulty outputs 0
          """,
      )
      expect run_command("{frame_tape} --height 8") == failure("frames: it already exists")
    },
  )
}

test "good lines between bad ones don't make a frame flawed" with scenarios {
  with_stuck_bit(
    rig.lines(0, 32),
    (line, edit sent) => if line is 2 | 30 { sent[2] = 0xf1 },
    () => {
      check_frames(
        "--height 10 --overlap 4",
        """
          frames: 6 of 6 saved
          frame-000000.png: rows 0-9; 8 incomplete; faulty outputs 0,2
          frame-000001.png: rows 6-15; 2 incomplete; faulty outputs 0,2
          frame-000002.png: rows 12-21; 0 incomplete; faulty outputs 0
          frame-000003.png: rows 18-27; 0 incomplete; faulty outputs 0
          frame-000004.png: rows 24-33; 2 incomplete; faulty outputs 0
          frame-000005.png: rows 30-39; 8 incomplete; faulty outputs 0,2
          """,
      )
    },
  )
}

test "a lost line is a flaw, even in rows that the delays leave incomplete" with scenarios {
  with_stuck_bit(
    rig.lines(0, 12).filter(line => line != 2),
    (_, _) => {},
    () => {
      check_frames(
        "--height 2 --flawed",
        """
          frames: 8 of 10 saved
          frame-000001.png: rows 2-3; 2 incomplete; lost lines
          frame-000003.png: rows 6-7; 2 incomplete; lost lines
          frame-000004.png: rows 8-9; 0 incomplete; faulty outputs 0
          frame-000005.png: rows 10-11; 1 incomplete; lost lines; faulty outputs 0
          frame-000006.png: rows 12-13; 2 incomplete; faulty outputs 0
          frame-000007.png: rows 14-15; 2 incomplete; faulty outputs 0
          frame-000008.png: rows 16-17; 2 incomplete; faulty outputs 0
          frame-000009.png: rows 18-19; 2 incomplete; faulty outputs 0
          """,
      )
    },
  )
}

test "--rows saves the frames that have those rows, and still checks the whole scan"
    with scenarios {
  with_stuck_bit(
    rig.lines(0, 32).filter(line => line != 28),
    (_, _) => {},
    () => {
      check_frames(
        "--height 10 --overlap 4 --rows 9-12",
        """
          frames: 3 of 6 saved
          frame-000000.png: rows 0-9; 8 incomplete; faulty outputs 0
          frame-000001.png: rows 6-15; 2 incomplete; faulty outputs 0
          frame-000002.png: rows 12-21; 0 incomplete; faulty outputs 0
          """,
      )
    },
  )
}

test "every line of a frozen run counts, from its first to its last" with scenarios {
  with_stuck_bit(
    rig.lines(0, 90),
    (line, edit sent) => if 15 <= line <= 78 {
      for at in 7..18 by 3 { sent[at] = 65 }
    },
    () => check_frames(
      "--height 16",
      """
        frames: 7 of 7 saved
        frame-000000.png: rows 0-15; 8 incomplete; faulty outputs 0,1
        frame-000001.png: rows 16-31; 0 incomplete; faulty outputs 0,1
        frame-000002.png: rows 32-47; 0 incomplete; faulty outputs 0,1
        frame-000003.png: rows 48-63; 0 incomplete; faulty outputs 0,1
        frame-000004.png: rows 64-79; 0 incomplete; faulty outputs 0,1
        frame-000005.png: rows 80-95; 6 incomplete; faulty outputs 0
        frame-000006.png: rows 96-97; 2 incomplete; faulty outputs 0
        """,
    ),
  )
}

test "choosing may leave no frames, and the exit code is still the scan's" with scenarios {
  with_stuck_bit(
    rig.lines(0, 17),
    (_, _) => {},
    () => {
      check_frames("--height 4 --rows 0-7 --flawed", "frames: 0 of 7 saved")
    },
  )
}

test "neither the delays nor a damaged last record make a frame flawed" with scenarios {
  with_scan(rig.lines(0, 10), () => {
    write_file("tape.scan", concat([saved("tape.scan"), each("", "torn")]))
    check_frames("--height 3 --flawed", "frames: 0 of 5 saved")
  })
}

test "the tallest frame, and rows that go past the end" with scenarios {
  with_scan(rig.lines(0, 10), () => {
    check_frames(
      "--height 1000000 --overlap 999999 --rows 13-99999999999999999999",
      "frames: 1 of 1 saved\nframe-000000.png: rows 0-13; 8 incomplete",
    )
  })
}

expect RowsOption.read("8-8")?.span == Span.one(8)
expect RowsOption.read("0-99999999999999999999999")?.span == Span.inclusive(0, Size.largest())

expect RowsOption.read(each("", "5", "5-", "-5", "9-8", "1-2-3", "+1-2", "1--2", " 1-2", "a-b"))
  is none

test "a bad option for frames is named, and nothing is left" with scenarios {
  (options, name) = each(
    ("--height 8 --overlap 8", "--overlap"),
    ("--height 8 --overlap -1", "--overlap"),
    ("--flawed", "--height"),
    ("--height 0", "--height"),
    ("--height 1000001", "--height"),
    ("--height 8 --rows 3-2", "--rows"),
    ("--height 8 --rows 14-14", "--rows"),
  )

  with_scan(rig.lines(0, 10), () => {
    refused = run_command("{frame_tape} {options}")
    expect refused.exit_code == 2 and refused.stdout == ""
    expect refused.stderr.starts_with("zipscan: {name} ")
    expect stop_rig.names() == ["camera.json", "data", "tape.scan"]
  })
}

test "frames refuses what assemble does, whichever are chosen" with scenarios {
  inputs = each(
    "tape.scan -p camera.json --max-gap 46",
    "tape.scan -p other.json",
    "tape.scan -p tape.scan",
    "camera.json -p camera.json",
    "gone -p camera.json",
    "gone -p gone.json",
  )

  with_scan([0, 1, 2, 50], () => {
    write_file("other.json", rig.any_camera(1, 32, plant_camera().delays, 1).to_profile())
    refused = run_command("frames {inputs} -o frames --height 1 --rows 0-0")
    expect refused.exit_code == 2 and refused == run_command("assemble {inputs} -o tape.pam")
    expect stop_rig.names() == ["camera.json", "data", "other.json", "tape.scan"]
  })
}

test "a folder of frames needs a free name, in a folder that exists" with scenarios {
  with_scan(rig.lines(0, 4), () => {
    scenarios.main_host().run_function(() => {
      {
        io.make_folders("empty")
        file_details.make_symlink("nowhere", "link")
      } catch _ {
        panic("the names are free")
      }
    })

    before = (stop_rig.names(), saved("tape.scan"))
    for out in ["empty", "empty/", "link", "link/", "tape.scan", "."] {
      expect run_command("frames tape.scan -p camera.json -o {out} --height 4")
        == failure("{out}: it already exists")
    }

    expect run_command("frames tape.scan -p camera.json -o gone/frames --height 4")
      == failure("gone/frames: no such file or folder")
    expect (stop_rig.names(), saved("tape.scan")) == before and stop_rig.names("empty") == []
  })
}

test "whatever fails, the folder of frames is whole or absent" with scenarios {
  with_scan(rig.lines(0, 4), () => check_all_or_nothing("{frame_tape} --height 4"))
}

test "of two runs to one folder, only one succeeds" with scenarios {
  with_scan(rig.lines(0, 4), () => {
    scenarios.check_concurrent("{frame_tape} --height 4", "{frame_tape} --height 8", busy: [
      "unfinished",
    ])
  })
}

test "whenever it's asked to stop, frames leaves the whole folder or nothing" with scenarios {
  with_scan(
    rig.lines(0, 4),
    () => stop_rig.check_folder_stops("{frame_tape} --height 4", "frames", 3),
  )
}

fn busy_camera() -> Arrangement {
  outputs: List<camera.Route> = [
    camera.Route { color: :blue, zone: 0, direction: :backward },
    camera.Route { color: :red, zone: 0, direction: :forward },
    camera.Route { color: :green, zone: 0, direction: :backward },
  ]

  Arrangement { zone_width: 4, delays: Delays { red: 0, green: 1, blue: 2 }, outputs }
}

fn with_busy_link(lines: [Int], scene: fn()) {
  with_stuck_bit_on(busy_camera(), lines, (_, _) => {}, scene)
}

// What's printed for that camera if no line was lost. `entries` follow the one for its stuck bit.
fn busy_report(lines: Int, entries: Str) -> CommandResult {
  CommandResult {
    exit_code: 1,
    stdout: """
      picture: 4 x {lines + 2}, with 4 incomplete rows
      faulty: output 0 (blue, columns 0-3) has bit 6 stuck high on lines 0-{lines - 1}
      {entries}
      incomplete: row 0, without red, green
      incomplete: row 1, without red
      incomplete: row {lines}, without blue
      incomplete: row {lines + 1}, without green, blue

      """,
  }
}

test "a line that's sent twice is reported" with scenarios {
  with_busy_link([0, 1, 2, 3, 3, 4, 5, 6, 7], () => {
    expect run_command(assemble_tape) == busy_report(8, "repeated: 1 record")
  })
}

test "the first and last lines may be repeated, even if no gap is allowed" with scenarios {
  with_busy_link([0, 0, 1, 2, 2, 2, 3, 4, 5, 5], () => {
    expect run_command("{assemble_tape} --max-gap 0") == busy_report(6, "repeated: 4 records")
  })
}

test "a damaged record between two copies of a line isn't a repeat" with scenarios {
  with_busy_link([0, 1, 2, 3, 3, 3, 4, 5, 6, 7, 9, 10, 11], () => {
    var scan = saved("tape.scan")
    scan[12 + 4 * 26 + 20] ^= 1
    write_file("tape.scan", scan)
    expect run_command(assemble_tape) == CommandResult {
      exit_code: 1,
      stdout: """
        picture: 4 x 14, with 7 incomplete rows
        faulty: output 0 (blue, columns 0-3) has bit 6 stuck high on 11 of lines 0-11
        lost: line 8
        damaged: 1 record
        repeated: 1 record
        incomplete: row 0, without red, green
        incomplete: row 1, without red
        incomplete: row 8, without blue
        incomplete: row 9, without green
        incomplete: row 10, without red
        incomplete: row 12, without blue
        incomplete: row 13, without green, blue

        """,
    }
  })
}

test "repeats don't count toward a frozen run's 64 lines" with scenarios {
  (last_steady, entries) = each(
    (65, "repeated: 1 record"),
    (66, "faulty: output 1 (red, columns 0-3) is frozen at 65 on lines 3-66\nrepeated: 2 records"),
  )

  with_stuck_bit_on(
    busy_camera(),
    (rig.lines(0, 70) + [30, 66].filter(line => line <= last_steady)).sorted(),
    (line, edit sent) => if 3 <= line <= last_steady {
      for at in 7..18 by 3 { sent[at] = 65 }
    },
    () => {
      expect run_command(assemble_tape) == busy_report(70, entries)
    },
  )
}

test "a repeated line counts once in a fault's entry, and frames reports it too" with scenarios {
  entries = """
    faulty: output 0 (blue, columns 0-3) has bit 6 stuck high on 12 of lines 0-13
    faulty: output 2 (green, columns 0-3) has bit 2 stuck low and bits 5,7 stuck high on 2 of lines 6-12
    repeated: 2 records
    """

  with_stuck_bit_on(
    busy_camera(),
    (rig.lines(0, 14) + [2, 6]).sorted(),
    (line, edit sent) => if line is 6 | 12 { (sent[2], sent[3]) = (0xf1, 0xaa) },
    () => {
      assembled = run_command(assemble_tape)
      expect assembled.exit_code == 1 and assembled.stdout.contains("rows\n{entries}\nincomplete")
      check_frames(
        "--height 4",
        """
          frames: 4 of 4 saved
          frame-000000.png: rows 0-3; 2 incomplete; faulty outputs 0
          frame-000001.png: rows 4-7; 0 incomplete; faulty outputs 0,2
          frame-000002.png: rows 8-11; 0 incomplete; faulty outputs 0
          frame-000003.png: rows 12-15; 2 incomplete; faulty outputs 0,2
          """,
      )
    },
  )
}

test "a line that's sent again after a later one is refused" with scenarios {
  with_busy_link([0, 1, 2, 3, 4, 3, 4, 5, 6, 7], () => {
    expect run_command(assemble_tape)
      == failure("tape.scan: the line counter goes from 36 to 35, out of order")
  })
}

test "a scan with only repeats is clean, and has each line once" with scenarios {
  with_scan(rig.lines(0, 10), () => {
    once = (run_command(assemble_tape), saved("tape.pam"))
    var scan = rig.scan_header(6, 16), differing = rig.scan_header(6, 16)
    for line in 0..10 {
      samples = rig.read_line(plant_camera(), line, rig.noise_tape)
      sent = rig.with_test_samples(6, samples)
      scan.extend(rig.record(line, sent) + rig.record(line, sent))
      differing.extend(rig.record(line, sent) + rig.record(line, sent.reversed()))
    }

    write_file("tape.scan", differing)
    expect run_command(assemble_tape) == stall("tape.scan", 0)

    write_file("tape.scan", scan)
    stdout = once.0.stdout.replace("incomplete rows\n", "incomplete rows\nrepeated: 10 records\n")
    expect run_command(assemble_tape) == CommandResult { stdout } and saved("tape.pam") == once.1
    check_frames("--height 3 --flawed", "frames: 0 of 5 saved")
  })
}

test "calibration passes over repeats, and doesn't mention them" with scenarios {
  cells = """
    6de864675dff 072d6aac6b91 ea77cdb3b41a d13db2843f1c 2a7c52fed391 4eff07befbdd
    12e8c3939326 b45a4bfac6c7 416ae64ce97c 8f65eb0c4093 549bda1b78f2 54d79ead9c4e
    """

  outputs: List<camera.Route> = [
    camera.Route { color: :green, zone: 0, direction: :forward },
    camera.Route { color: :blue, zone: 0, direction: :backward },
    camera.Route { color: :red, zone: 0, direction: :backward },
  ]

  wiring = Arrangement { zone_width: 16, delays: Delays { red: 0, green: 2, blue: 4 }, outputs }
  print = cell_target(cells)
  lines = (rig.lines(0, 36) + [1, 14, 14]).sorted()
  scan =
    rig.scan(wiring, lines, (y, x, color) => rig.tape_with(print, y - 3, x, color, :plain(gray)))
  with_scan([], () => {
    expect calibrate_from(print, scan) == CommandResult {
      stdout: """
        delays in lines: red 0, green 2, blue 4
        output 0 (green, columns 0-15) runs forward
        output 1 (blue, columns 0-15) runs backward
        output 2 (red, columns 0-15) runs backward

        """,
    }
  })
}

fn stall(scan: Str, counter: Int) -> CommandResult {
  failure("{scan}: the line counter stays at {counter}, but the samples differ")
}

// The tape moves on, while the counter stays at `counter` for `stalled` more lines.
fn stalled_scan(
  wiring: Arrangement,
  lines: Int,
  counter: Int,
  stalled: Int,
  tape: fn(Int, Int, camera.Color) -> u8,
) -> List<u8> {
  rig.scan_header(wiring.outputs.size, wiring.zone_width) + rig.lines(0, lines).flat_map(line => {
    sent = rig.with_test_samples(wiring.outputs.size, rig.read_line(wiring, line, tape))
    rig.record(line - (line - counter).clamp(0, stalled), sent)
  })
}

test "a counter that stalls while the tape moves is refused, whichever frames are chosen"
    with scenarios {
  (lines, counter, stalled) = each((1000, 400, 300), (9, 7, 1), (23, 15, 3), (5, 0, 4))
  with_scan([], () => {
    write_file("tape.scan", stalled_scan(plant_camera(), lines, counter, stalled, rig.noise_tape))
    expect run_command(assemble_tape) == stall("tape.scan", counter)
    expect run_command("{frame_tape} --height 4 --rows 0-3 --flawed") == stall("tape.scan", counter)
    expect stop_rig.names() == ["camera.json", "data", "tape.scan"]
  })
}

test "a stall of 10 lines doesn't get a delay of 100 saved as 90" with scenarios {
  wiring = rig.any_camera(1, 16, Delays { red: 0, green: 100, blue: 200 }, 1)
  print = target.standard(wiring.layout())
  scan = stalled_scan(wiring, 280, 80, 10, (y, x, color) => {
    rig.tape_with(print, y - 4, x, color) + rig.noise_tape(y, x, color) % 2
  })

  with_scan([], () => {
    expect calibrate_from(print, scan) == stall("target.scan", 80)
  })
}

test "a repeat has to have the same test samples too, even after a damaged record" with scenarios {
  with_busy_link([0, 1, 2, 3, 3, 3, 3, 4, 5, 6, 7], () => {
    var scan = saved("tape.scan")
    scan[12 + 5 * 26 + 12] ^= 1
    write_file("tape.scan", scan)
    expect run_command(assemble_tape) == busy_report(8, "damaged: 1 record\nrepeated: 2 records")

    at = 12 + 6 * 26
    var sent = copy scan[at + 4..at + 22]
    sent[5] = 0x90
    write_file("tape.scan", concat([scan[..at], rig.record(35, sent), scan[at + 26..]]))
    expect run_command(assemble_tape) == stall("tape.scan", 35)
  })
}

const three_outputs: List<(camera.Color, Int, camera.Direction)> = [
  (:red, 0, :forward),
  (:green, 0, :forward),
  (:blue, 0, :forward),
]

// Returns the scan with what's sent on each line changed by `spoil`, and its records still intact.
fn spoiled(scan: [u8], spoil: fn(Int, edit [u8])) -> List<u8> {
  size = 8 + Int(scan.load_le16(8)) * (2 + scan.load_le16(10))
  var bytes = copy scan[..12]
  for record in scan[12..].chunks(size) {
    var sent = copy record[4..size - 4]
    spoil(record.load_le32(0) - scan.load_le32(12), edit sent)
    bytes.extend(rig.record(record.load_le32(0), sent))
  }

  bytes
}

test "a stuck bit doesn't get a delay of 4 saved as 5" with scenarios {
  print = target.standard(Layout { zones: 1, zone_width: 2048 })
  sound = scan_of(Pass { print, starts: [430, 830, 1230] }, three_outputs, lines: 84)
  scan = spoiled(sound, (_, edit sent) => for at in 1..sent.size by 3 { sent[at] |= 0x80 })
  with_scan([], () => {
    expect calibrate_once(print, scan)
      == refusal("output 1 (green, columns 0-2047) has bit 7 stuck high on lines 0-83")
  })
}

test "one wrong test sample is refused, even on the last line" with scenarios {
  print = rig.picture_of(16, 12, rig.noise_tape)
  sound = scan_by(
    three_outputs,
    16,
    30,
    (y, x, color) => rig.tape_with(print, y - 3, x, color, :plain(gray)),
  )
  scan = spoiled(sound, (line, edit sent) => if line == 29 { sent[2] = 0xf1 })
  with_scan([], () => {
    expect calibrate_once(print, scan) == refusal(
      "output 2 (blue, columns 0-15) has bit 2 stuck low and bits 5,7 stuck high on line 29"
    )
  })
}

fn few_changes(color: camera.Color) -> CommandResult {
  refusal(
    "the target has too few different rows to tell the {color.name} delay from this scan: use the one that `zipscan target` draws, or if the scan is clipped, keep the target and the tape from reaching 0 or 255"
  )
}

test "a target that's too short for its scan is told what to use" with scenarios {
  standard = target.standard(Layout { zones: 1, zone_width: 2048 })
  print =
    rig.picture_of(2048, 2, (y, x, color) => if y == 0 { standard.value(x, 0, color) } else { 32 })
  pass = Pass { print, starts: [430, 850, 1230] }
  with_scan([], () => {
    expect calibrate_pass(Pass { ..pass, tape: 20 }, three_outputs, lines: 22)
      == few_changes(:green)

    expect calibrate_pass(pass, three_outputs, lines: 22).stdout
      .starts_with("delays in lines: red 0, green 4, blue 8\n")
  })
}

test "bars that clip one way are told what to change, and are accepted once they don't clip"
    with scenarios {
  standard = target.standard(Layout { zones: 1, zone_width: 2048 })
  print = rig.picture_of(2048, 8, (_, x, color) => standard.value(x, 0, color))
  (tape, black) = each((u8(20), 0), (u8(235), 85))
  pass = Pass { print, starts: [430, 860, 1230], tape }
  clipped = Pass { ..pass, exposures: [Exposure { tenths: 15, black }; 3] }
  with_scan([], () => {
    expect calibrate_pass(clipped, three_outputs, lines: 28) == few_changes(:red)
    expect calibrate_pass(pass, three_outputs, lines: 28).stdout
      .starts_with("delays in lines: red 0, green 4, blue 8\n")
  })
}

type Reading = assembling | cutting | calibrating

// Its lines are so wide that a scan of 20 takes several reads.
fn wide_camera() -> Arrangement { rig.any_camera(1, 3000, plant_camera().delays, 1) }

fn wide_print() -> picture.Picture {
  rig.picture_of(3000, 8, (y, x, color) => rig.noise_tape(y, x / 100, color))
}

// Each tape has the target at its own place, and noise that makes every line its own.
fn scan_of_tape(tape: Int, first_counter: Int, lines: Int) -> List<u8> {
  print = wide_print()
  rig.scan(wide_camera(), rig.lines(first_counter, first_counter + lines), (y, x, color) => {
    rig.tape_with(print, y - first_counter - 2 - 4 * tape, x, color) / 2
      + rig.noise_tape(y + 1000 * tape, x, color) % 4
      + 1
  })
}

// Returns all that's made of "tape.scan", and removes it.
fn answer_by(reading: Reading) -> List<u8> {
  match reading {
    :assembling => {
      _ = picture_file.save(scan_file.open("tape.scan"), wide_camera(), "out", 9)
      drawn = io.read("out")
      io.remove("out")
      drawn
    }
    :cutting => {
      request = frame_folder.Request { height: 8, overlap: 0, choice: Choice {}, max_gap: 9 }
      _ = frame_folder.save(scan_file.open("tape.scan"), wide_camera(), "out", request)
      drawn = io.list_names("out").flat_map(name => io.read("out/{name}"))
      io.remove_tree("out")
      drawn
    }
    :calibrating => find_arrangement("tape.scan", wide_print().rows()).to_profile().into_bytes()
  }
}

// Writes to the scan at one of the command's reads. Returns none if it's then refused as changed.
fn answer_while_writing(reading: Reading, nth_read: Int, at: Size, bytes: [u8]) -> List<u8>? {
  _ = tasks.sleep(1s)  // Writes in one tick of the disk's clock leave the same time.
  (file, due) = (io.open_to_write("tape.scan"), Disk.read_at_yielding.calls.size + nth_read)
  (answer, _) = tasks.all(
    () => some(answer_by(reading)) catch scan_file.Invalid(:changed) { none },
    () => {
      while Disk.read_at_yielding.calls.size < due { _ = tasks.yield_now() }
      file.write_at(at, bytes)
    },
  )

  answer
}

test "whatever is written to a scan in use, and whenever, the answer is its own or a refusal"
    with Fs, Disk, FileInfo, FileControl = system.FakeDisk.new(),
      Signals = FakeSignals.new(),
      Process = FakeProcess.new() {
  set_time_limit(120s)
  (reading, first_counter) = (each(Reading.all), each(0, 1, 50))
  (own, other) = (scan_of_tape(0, 0, 20), scan_of_tape(1, first_counter, 24))
  io.save("tape.scan", own)
  undisturbed = answer_by(reading)
  reads = Disk.read_at_yielding.calls.size
  expect reads >= 3

  // The other tape's bytes go inside the scan, on past its end, or only after it.
  var rng = random.new(3 * first_counter + each(0..3))
  (inside, beyond) = (rng.below(own.size - 4), other.size - rng.below(other.size - own.size))
  later = inside + 1 + rng.below(own.size - inside)
  for (from, to) in [(inside, later), (inside, beyond), (own.size, beyond)] {
    for nth_read in 1..=reads {
      io.save("tape.scan", own)
      answer = answer_while_writing(reading, nth_read, from, other[from..to])
      expect answer == undisturbed or (answer is none and from < own.size)
      expect io.list_names(".") == ["tape.scan"]
    }
  }
}
