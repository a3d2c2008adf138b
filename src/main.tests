// These tests run the real main on a simulated machine. This file has their helpers, and the tests
// of the command line and the files. What's printed for each kind of tank is in main_*.tests.
import codec
import sha256
import system { FakeDisk }
import vectors { vec2 }
import server/scenarios { CommandResult, check_concurrent, read_file, run_command, write_file }
import ./helpers { gauge_of }
import ./pictures { Picture }

// Each millimeter of depth is half a liter.
pub const box_tank = """
  name Box
  body box length=1000 width=500 height=400
  opening along=800 diameter=100

  """

pub const drum_tank = "body cylinder length=2400 diameter=1200\nopening along=1900 diameter=400\n"
pub const long_box = "body box length=2000 width=1000 height=1000\nopening along=500 diameter=300\n"

// Each millimeter of depth is a liter.
pub const cube_body = "body box length=1000 width=1000 height=1000"

pub fn cube(along: Int = 500) -> Text { "{cube_body}\nopening along={along} diameter=100\n" }

pub const paddock: [u8] = embed "../examples/paddock.tank"
const boat: [u8] = embed "../examples/boat.tank"

// Runs a test's commands on a machine where the file "tank" has this description.
fn with_tank(text: Str, scene: fn()) {
  scenarios.run(main, autostart: false, files: [("tank", text.bytes)], scene)
}

// With no step, the program chooses one.
fn run_with(step: Step?) -> CommandResult {
  run_command(if step is some(liters) { "tank out --step {liters}" } else { "tank out" })
}

// Expects a run that prints just this table, and just this warning if there is one.
pub fn expect_table(text: Str, step: Step?, stdout: Str, warning: Str? = none) {
  stderr = warning.map(words => "dipstick: warning: {words}\n") else ""
  with_tank(text, () => { expect run_with(step) == CommandResult { stdout, stderr } })
}

// Expects a run that prints just this reason, and leaves the folder alone.
pub fn expect_refusal(text: Str, step: Step?, message: Str) {
  with_tank(text, () => {
    write_file("out/section.svg", "old")
    expect run_with(step) == CommandResult { exit_code: 1, stderr: "dipstick: tank: {message}\n" }
    expect read_file("out/section.svg") == "old" and read_file("out/strips-1.svg") is none
  })
}

// All that a run printed and saved. The pictures are its sheets in order, and then its section.
pub data Output { stdout: Text, stderr: Text, pictures: List<Text> }

// Expects a run that succeeds.
pub fn output_of(text: Str, options: Str = "") -> Output {
  var output = Output { stdout: "", stderr: "", pictures: [] }
  with_tank(text, () => {
    CommandResult { exit_code, stdout, stderr } = run_command("tank out {options}")
    expect exit_code == 0
    var pictures = List<Text>()
    while read_file("out/strips-{pictures.size + 1}.svg") is some(sheet) { pictures.push(sheet) }
    pictures.push(read_file("out/section.svg") else panic("a run saves a section"))
    output = Output { stdout, stderr, pictures }
  })

  output
}

test "a wrong command line or a missing file exits with 2" with scenarios {
  with_tank(box_tank, () => {
    expect run_command("x out")
      == CommandResult { exit_code: 2, stderr: "dipstick: \"x\": no such file or folder\n" }
    for step in ["0", "-5", "2.5"] { expect run_command("tank out --step {step}").exit_code == 2 }
  })
}

test "a mistake in the description is refused" with scenarios {
  (text, message) = each(
    ("{box_tank}stick bent", "line 4: expected plumb or square"),
    (box_tank.replace("800", "990"), "the opening isn't wholly on top of the tank"),
  )

  expect_refusal(text, none, message)
}

// The tests of the pictures measure what `draw` returns, so this ties them to the files.
test "the files are the pictures for this tank, step and paper, in order" with scenarios {
  tall = box_tank.replace("400", "1900")
  (option, paper) =
    each(("", Paper.a4), (" --paper letter", Paper.letter), (" -p roll", Paper.roll))
  gauge = gauge_of(tall, 25)
  expect output_of(tall, "-s 25{option}") == Output {
    stdout: report.table_of(gauge),
    stderr: "",
    pictures: sheets.draw(gauge, paper) + [section.draw(gauge)],
  }
}

test "the README's first example prints the table that it shows" with scenarios {
  expect_table(paddock.utf8_lossy(), 500, """
    Top paddock water tank
    The stick is 1,321.8 mm from its tip to the rim of the opening.
    It can't detect the lowest 27.4 L.
    The opening overflows above 2,990.5 L, at 1,311.3 mm.

        Liters  mm from tip
           500        249.2
         1,000        418.2
         1,500        572.2
         2,000        730.4
         2,500        902.3

    """)
}

// The hashes are of the table and all the pictures, so that nothing in them changes by accident.
test "the examples give the same table and pictures as ever, byte for byte" with scenarios {
  (text, paper, hash) = each(
    (paddock, "a4", "5bef7c85c97e2baa52ee4f9661f7172e7b61ea4d4c81f45f4a6d67f245ef9161"),
    (boat, "roll", "3604ae00039a97b0f6aeb5c3daa367fa25acf85b000a2668639608cb46e80a26"),
  )

  output = output_of(text.utf8_lossy(), "--paper {paper}")
  expect codec.hex(sha256.sha256(output.stdout + output.pictures.join(""))) == hash
}

test "a named oval tank is gauged on letter paper" with scenarios {
  tank = """
    name Diesel #2
    body oval length=1500 width=1200 height=800 ends=ellipsoid:200  # inside
    opening along=750 diameter=200
    """
  output = output_of(tank, "--step 300 --paper letter")
  expect output.stderr == "" and Picture.of(output.pictures[0]).size == vec2(2159.0, 2794.0)
  expect output.stdout == """
    Diesel #2
    The stick is 800.0 mm from its tip to the rim of the opening.
    It can't detect the lowest 0.0 L.
    The opening overflows above 1,330.9 L, at 794.4 mm.

        Liters  mm from tip
           300        225.3
           600        369.7
           900        509.1
         1,200        671.1

    """
}

test "a barrel is gauged on one strip of a roll, with the short options" with scenarios {
  tank = """
    body barrel diameters=0:600,450:720,900:600 bottom=cone:200
    opening along=90 across=120 diameter=60
    """
  output = output_of(tank, "-s 75 -p roll")
  expect output.stderr == "" and Picture.of(output.pictures[0]).groups().size == 1
  expect output.stdout == """
    Tank
    The stick is 1,000.0 mm from its tip to the rim of the opening.
    It can't detect the lowest 2.4 L.
    The opening overflows above 327.6 L, at 1,000.0 mm.

        Liters  mm from tip
            75        283.3
           150        491.8
           225        683.7
           300        906.4

    """
}

fn picture_in(path: Str) -> Picture { Picture.of(read_file(path) else panic("{path} was saved")) }

test "a new run leaves none of the old sheets, and keeps other files" with scenarios {
  with_tank(box_tank.replace("400", "1500"), () => {
    expect run_command("tank out").exit_code == 0
    expect picture_in("out/strips-2.svg").says("Sheet 2 of 2")

    others = ["out/strips-2.svg.bak", "out/strips-02.svg", "out/strips-old.svg", "out/2.svg"]
    for name in others { write_file(name, "mine") }
    expect run_command("tank out --paper roll").exit_code == 0
    expect picture_in("out/strips-1.svg").says("Sheet 1 of 1")
    expect read_file("out/strips-2.svg") is none
    expect picture_in("out/section.svg").says("up to 750.0 L")
    for name in others { expect read_file(name) == "mine" }
  })
}

test "a run that's refused leaves the old sheets alone" with scenarios {
  with_tank(box_tank, () => {
    expect run_command("tank out").exit_code == 0
    before = read_file("out/strips-1.svg")
    expect run_command("tank out --step 999").exit_code == 1
    expect before is not none and read_file("out/strips-1.svg") == before
  })
}

test "a folder that can't be written exits with 3, and prints no table" with scenarios {
  with_tank(box_tank, () => {
    result = run_command("tank tank")
    expect result.exit_code == 3 and result.stdout == ""
    expect result.stderr.starts_with("dipstick: the pictures are incomplete: ")
  })
}

test "two runs at once in one folder leave the pictures of just one" with scenarios {
  with_tank(box_tank.replace("400", "1900"), () => {
    write_file("other", box_tank.replace("400", "1000").replace("Box", "Other"))
    check_concurrent("tank out --step 100", "other out --step 100")
  })
}

// Returns the names of the tanks that the folder has pictures of.
fn tanks_in(folder: Path) -> Set<Text> {
  pictures = io.list_names(folder).filter(name => name.ends_with(".svg"))
  Set.of(pictures.map(name => Picture.of(io.read_text("{folder}/{name}")).title.cut(':').0))
}

test "wherever the power fails, pictures of two tanks are never left together"
    with Fs, Disk, FileInfo, FileControl = FakeDisk.new() {
  save_pictures("out", gauge_of(box_tank.replace("400", "1900"), 100), :a4)
  later = gauge_of(box_tank.replace("400", "1000").replace("Box", "Later"), 100)
  changes = each(0..=30)
  Disk.power_loss_after = changes
  save_pictures("out", later, :a4) catch _ {
    expect changes < 30  // So the last try is of a run that finishes.
  }

  Disk.restart(each(0..3))
  expect tanks_in("out").size <= 1
}
