// These tests run the real main on a simulated machine.
import codec
import sha256
import system { FakeDisk }
import server/scenarios { CommandResult, check_concurrent, read_file, run_command, write_file }
import ./helpers { gauge_of }
import ./pictures { Picture }

// Each millimeter of depth is half a liter.
const box_tank = """
  name Box
  body box length=1000 width=500 height=400
  opening along=800 diameter=100

  """

const drum_tank = "body cylinder length=2400 diameter=1200\nopening along=1900 diameter=400\n"
const long_box = "body box length=2000 width=1000 height=1000\nopening along=500 diameter=300\n"

// Each millimeter of depth is a liter.
const cube_body = "body box length=1000 width=1000 height=1000"

fn cube(along: Int = 500) -> Text { "{cube_body}\nopening along={along} diameter=100\n" }

// Runs a test's commands on a machine where the file "tank" has this description.
fn with_tank(text: Str, scene: fn()) {
  scenarios.run(main, autostart: false, files: [("tank", text.bytes)], scene)
}

// With no step, the program chooses one.
fn run_with(step: Step?) -> CommandResult {
  run_command(if step is some(liters) { "tank out --step {liters}" } else { "tank out" })
}

// Expects a run that prints just this table, and just this warning if there is one.
fn expect_table(text: Str, step: Step?, stdout: Str, warning: Str? = none) {
  stderr = warning.map(words => "dipstick: warning: {words}\n") else ""
  with_tank(text, () => { expect run_with(step) == CommandResult { stdout, stderr } })
}

// Expects a run that prints just this reason, and leaves the folder alone.
fn expect_refusal(text: Str, step: Step?, message: Str) {
  with_tank(text, () => {
    write_file("out/section.svg", "old")
    expect run_with(step) == CommandResult { exit_code: 1, stderr: "dipstick: tank: {message}\n" }
    expect read_file("out/section.svg") == "old" and read_file("out/strips-1.svg") is none
  })
}

// All that a run printed and saved. The pictures are its sheets in order, and then its section.
data Output { stdout: Text, stderr: Text, pictures: List<Text> }

// Expects a run that succeeds.
fn output_of(text: Str, options: Str = "") -> Output {
  var output = Output { stdout: "", stderr: "", pictures: [] }
  with_tank(text, () => {
    CommandResult { exit_code, stdout, stderr } = run_command("tank out {options}")
    expect exit_code == 0
    var pictures = List<Text>()
    while read_file("out/strips-{pictures.size + 1}.svg") is some(sheet) { pictures.push(sheet) }
    pictures.push(read_file("out/section.svg") else panic("a run saves a section"))
    output = Output { stdout, stderr, pictures }
  })

  output
}

test "a level box is marked evenly, up to its brim" with scenarios {
  expect_table(box_tank, 50, """
    Box
    The stick is 400.0 mm from its tip to the rim of the opening.
    It can't detect the lowest 0.0 L.
    The opening overflows above 200.0 L, at 400.0 mm.

        Liters  mm from tip
            50        100.0
           100        200.0
           150        300.0
           200        400.0

    """)
}

// The floor falls 80 mm from the tip to the drain end, which hides 500 * 800 * 80 / 2 cubic mm. The
// opening's low edge is 50 mm from the stick, and so 5 mm lower. Once the floor is covered, the
// tank holds half a liter for each millimeter of depth at its middle, which is 30 more than the
// stick reads. When it overflows, a wedge of air 25 mm deep is left at the far end.
test "a sloping box has no marks where the stick is dry or the opening overflows" with scenarios {
  tank = "{box_tank}tilt toward-drain=1/10\nstick square"
  expect_table(tank, 50, """
    Box
    The stick is 400.0 mm from its tip to the rim of the opening.
    It can't detect the lowest 16.0 L.
    The opening overflows above 198.4 L, at 395.0 mm.

        Liters  mm from tip
            50         70.0
           100        170.0
           150        270.0

    """)
}

// Before the floor is covered, the liquid is a wedge, and holds 2500 * (80 + reading)² cubic mm.
test "a sloping box's lowest marks follow the wedge of liquid on its floor" with scenarios {
  output = output_of("{box_tank}tilt toward-drain=1/10\nstick square")
  rows = output.stdout.lines()[6..].map(row => row.words().list().join(" "))
  expect rows[..3] == ["20 9.5", "25 20.0", "30 30.0"] and rows[rows.size - 1] == "195 375.3"
}

const peaked_body = "body upright height=2000 diameter=2000 top=cone:400\n"

// The roof is cut 2310 up, and its peak was at 2400.
test "a collar on a peaked roof is measured from where the roof is cut" with scenarios {
  tank = "{peaked_body}opening along=0 diameter=450 neck=75"
  expect_table(tank, 1000, """
    Tank
    The stick is 2,385.0 mm from its tip to the rim of the opening.
    It can't detect the lowest 0.0 L.
    The opening overflows above 6,709.2 L, at 2,385.0 mm.

        Liters  mm from tip
         1,000        318.4
         2,000        636.7
         3,000        955.0
         4,000      1,273.3
         5,000      1,591.6
         6,000      1,909.9

    """)
  expect gauge_of(tank, 5).marks.last()?.liters == 6705
}

// The hole's edge is highest 300 from the peak, at 2280.
test "a neck on a slope is measured on its shortest side" with scenarios {
  expect_table("{peaked_body}opening along=500 diameter=400 neck=160", 2000, """
    Tank
    The stick is 2,440.0 mm from its tip to the rim of the opening.
    It can't detect the lowest 0.0 L.
    The opening overflows above 6,732.7 L, at 2,440.0 mm.

        Liters  mm from tip
         2,000        636.7
         4,000      1,273.3
         6,000      1,909.9

    """)
}

test "a neck on top of a cylinder is measured from its top line" with scenarios {
  tank = "body cylinder length=2000 diameter=1000\nopening along=1500 diameter=200 neck=100"
  expect_table(tank, 500, """
    Tank
    The stick is 1,100.0 mm from its tip to the rim of the opening.
    It can't detect the lowest 0.0 L.
    The opening overflows above 1,574.0 L, at 1,100.0 mm.

        Liters  mm from tip
           500        355.3
         1,000        608.2
         1,500        909.4

    """)
}

// A liter is half a millimeter deep.
const shallow_box = "body box length=2000 width=1000 height=50\nopening along=100 diameter=50\n"

test "the user is warned of a stick on an obstruction, and of crowded marks" with scenarios {
  output = output_of("{shallow_box}obstruction box from=0,-50,0 to=200,50,10", "--step 1")
  expect output.stderr.lines() == [
    "dipstick: warning: the stick rests on an obstruction, and not on the floor",
    "dipstick: warning: some marks are under 1.0 mm apart; try --step 2",
  ]
}

test "a pump that's beside the stick gets no warning, even in the section" with scenarios {
  tank = "{cube(along: 800)}obstruction box from=100,-100,0 to=400,100,300"
  expect_table(tank, 200, """
    Tank
    The stick is 1,000.0 mm from its tip to the rim of the opening.
    It can't detect the lowest 0.0 L.
    The opening overflows above 982.0 L, at 1,000.0 mm.

        Liters  mm from tip
           200        212.8
           400        418.0
           600        618.0
           800        818.0

    """)
  expect not Picture.of(section.draw(gauge_of(tank, 200))).says("rests on an obstruction")
}

test "the step that's suggested for crowded marks gets no warning" with scenarios {
  expect output_of(shallow_box, "--step 2").stderr == ""
}

test "a step that gives no marks, or two in one place, is refused" with scenarios {
  tank = "body box length=8000 width=5000 height=50\nopening along=100 diameter=50"
  (step, message) = each(
    (1, "with a step of 1 L, two marks would be in one place; try --step 50"),
    (2001, "the stick reads from 0.0 L to 2,000.0 L, which has no multiple of 2001 L"),
  )

  expect_refusal(tank, step, message)
}

test "a mistake in the description is refused" with scenarios {
  (text, message) = each(
    ("{box_tank}stick bent", "line 4: expected plumb or square"),
    (box_tank.replace("800", "990"), "the opening isn't wholly on top of the tank"),
  )

  expect_refusal(text, none, message)
}

// One is past the far end, one is against the underside of the floor, and one is beside the curve.
test "an obstruction outside the tank is refused, and the folder is left alone" with scenarios {
  ball = "obstruction ball center=200,0,500 diameter=100\n"
  (text, line) = each(
    ("{drum_tank}obstruction box from=3500,-120,0 to=7000,120,320", 3),
    ("{cube(along: 800)}{ball}obstruction box from=100,-100,-300 to=400,100,0", 4),
    ("{drum_tank}obstruction ball center=1000,550,50 diameter=100", 3),
  )

  expect_refusal(text, 100, "line {line}: this obstruction doesn't reach into the tank")
}

test "an obstruction may be in an extra or a neck that's described after it" with scenarios {
  tank = """
    {cube_body}
    obstruction box from=150,-50,-150 to=250,50,-50
    obstruction box from=650,-50,1050 to=750,50,1150
    extra box from=100,-100,-200 to=300,100,0
    opening along=600 diameter=400 neck=200
    """
  expect_table(tank, 250, """
    Tank
    The stick is 1,200.0 mm from its tip to the rim of the opening.
    It can't detect the lowest 7.0 L.
    The opening overflows above 1,031.1 L, at 1,200.0 mm.

        Liters  mm from tip
           250        243.0
           500        493.0
           750        743.0
         1,000        993.0

    """)
}

test "a wrong command line or a missing file exits with 2" with scenarios {
  with_tank(box_tank, () => {
    expect run_command("x out")
      == CommandResult { exit_code: 2, stderr: "dipstick: \"x\": no such file or folder\n" }
    for step in ["0", "-5", "2.5"] { expect run_command("tank out --step {step}").exit_code == 2 }
  })
}

// The tests of the pictures measure what `draw` returns, so this ties them to the files.
test "the files are the pictures for this tank, step and paper, in order" with scenarios {
  tall = box_tank.replace("400", "1900")
  (option, paper) =
    each(("", Paper.a4), (" --paper letter", Paper.letter), (" -p roll", Paper.roll))
  gauge = gauge_of(tall, 25)
  expect output_of(tall, "-s 25{option}") == Output {
    stdout: report.table_of(gauge),
    stderr: "",
    pictures: sheets.draw(gauge, paper) + [section.draw(gauge)],
  }
}

fn picture_in(path: Str) -> Picture { Picture.of(read_file(path) else panic("{path} was saved")) }

test "a new run leaves none of the old sheets, and keeps other files" with scenarios {
  with_tank(box_tank.replace("400", "1500"), () => {
    expect run_command("tank out").exit_code == 0
    expect picture_in("out/strips-2.svg").says("Sheet 2 of 2")

    others = ["out/strips-2.svg.bak", "out/strips-02.svg", "out/strips-old.svg", "out/2.svg"]
    for name in others { write_file(name, "mine") }
    expect run_command("tank out --paper roll").exit_code == 0
    expect picture_in("out/strips-1.svg").says("Sheet 1 of 1")
    expect read_file("out/strips-2.svg") is none
    expect picture_in("out/section.svg").says("up to 750.0 L")
    for name in others { expect read_file(name) == "mine" }
  })
}

test "a run that's refused leaves the old sheets alone" with scenarios {
  with_tank(box_tank, () => {
    expect run_command("tank out").exit_code == 0
    before = read_file("out/strips-1.svg")
    expect run_command("tank out --step 999").exit_code == 1
    expect before is not none and read_file("out/strips-1.svg") == before
  })
}

test "a folder that can't be written exits with 3, and prints no table" with scenarios {
  with_tank(box_tank, () => {
    result = run_command("tank tank")
    expect result.exit_code == 3 and result.stdout == ""
    expect result.stderr.starts_with("dipstick: the pictures are incomplete: ")
  })
}

// Returns the names of the tanks that the folder has pictures of.
fn tanks_in(folder: Path) -> Set<Text> {
  pictures = io.list_names(folder).filter(name => name.ends_with(".svg"))
  Set.of(pictures.map(name => Picture.of(io.read_text("{folder}/{name}")).title.cut(':').0))
}

test "wherever the power fails, pictures of two tanks are never left together"
    with Fs, Disk, FileInfo, FileControl = FakeDisk.new() {
  save_pictures("out", gauge_of(box_tank.replace("400", "1900"), 100), :a4)
  later = gauge_of(box_tank.replace("400", "1000").replace("Box", "Later"), 100)
  changes = each(0..=30)
  Disk.power_loss_after = changes
  save_pictures("out", later, :a4) catch _ {
    expect changes < 30  // So the last try is of a run that finishes.
  }

  Disk.restart(each(0..3))
  expect tanks_in("out").size <= 1
}

test "two runs at once in one folder leave the pictures of just one" with scenarios {
  with_tank(box_tank.replace("400", "1900"), () => {
    write_file("other", box_tank.replace("400", "1000").replace("Box", "Other"))
    check_concurrent("tank out --step 100", "other out --step 100")
  })
}

const paddock: [u8] = embed "../examples/paddock.tank"
const boat: [u8] = embed "../examples/boat.tank"

// The hashes are of the table and all the pictures, so that nothing in them changes by accident.
test "the examples give the same table and pictures as ever, byte for byte" with scenarios {
  (text, paper, hash) = each(
    (paddock, "a4", "5bef7c85c97e2baa52ee4f9661f7172e7b61ea4d4c81f45f4a6d67f245ef9161"),
    (boat, "roll", "3604ae00039a97b0f6aeb5c3daa367fa25acf85b000a2668639608cb46e80a26"),
  )

  output = output_of(text.utf8_lossy(), "--paper {paper}")
  expect codec.hex(sha256.sha256(output.stdout + output.pictures.join(""))) == hash
}

test "a fill from empty puts the marks at its dips, and shifts those above it" with scenarios {
  tank = "{cube()}metered dips=empty:0,243.1:250,484.6:500,730.3:750"
  expect_table(tank, 125, """
    Tank
    The stick is 1,000.0 mm from its tip to the rim of the opening.
    It can't detect the lowest 0.0 L.
    The opening overflows above 1,019.7 L, at 1,000.0 mm.
    From empty to 243.1 mm, the meter gave 250.0 L and the shape 243.1 L.
    From 243.1 mm to 484.6 mm, the meter gave 250.0 L and the shape 241.5 L.
    From 484.6 mm to 730.3 mm, the meter gave 250.0 L and the shape 245.7 L.

        Liters  mm from tip
           125        121.6
           250        243.1
           375        363.9
           500        484.6
           625        607.5
           750        730.3
           875        855.3
         1,000        980.3

    """)
}

test "a leg's liters follow the tank's curve, and leave the marks below it alone" with scenarios {
  tank = """
    body cylinder length=2000 diameter=1000
    opening along=1500 diameter=200 neck=100
    metered dips=280:0,850:1094
    """
  expect_table(tank, 250, """
    Tank
    The stick is 1,100.0 mm from its tip to the rim of the opening.
    It can't detect the lowest 0.0 L.
    The opening overflows above 1,605.0 L, at 1,100.0 mm.
    From 280.0 mm to 850.0 mm, the meter gave 1,094.0 L and the shape 1,063.0 L.

        Liters  mm from tip
           250        216.3
           500        353.2
           750        476.8
         1,000        598.9
         1,250        727.9
         1,500        883.9

    """)
}

test "a fill from empty to full corrects the undetected liquid and the capacity" with scenarios {
  tank = """
    body box length=2000 width=1000 height=600
    tilt toward-drain=50/1000
    opening along=1400 diameter=230
    stick square
    metered dips=empty:0,200:457,full:1215
    """
  expect_table(tank, 200, """
    Tank
    The stick is 600.0 mm from its tip to the rim of the opening.
    It can't detect the lowest 50.9 L.
    The opening overflows above 1,215.0 L, at 594.2 mm.
    From empty to 200.0 mm, the meter gave 457.0 L and the shape 440.0 L.
    From 200.0 mm to 594.2 mm, the meter gave 758.0 L and the shape 747.2 L.

        Liters  mm from tip
           200         76.3
           400        172.6
           600        270.5
           800        369.1
         1,000        467.7
         1,200        577.5

    """)
}

test "runs may be anywhere and share an end, and the automatic step follows them" with scenarios {
  tank = """
    body box length=1000 width=980 height=60
    metered dips=20:7,full:47.7
    opening along=500 diameter=100
    metered dips=empty:0,20:19.3
    """
  expect_table(tank, none, """
    Tank
    The stick is 60.0 mm from its tip to the rim of the opening.
    It can't detect the lowest 0.0 L.
    The opening overflows above 60.0 L, at 60.0 mm.
    From empty to 20.0 mm, the meter gave 19.3 L and the shape 19.6 L.
    From 20.0 mm to 60.0 mm, the meter gave 40.7 L and the shape 39.2 L.

        Liters  mm from tip
            10         10.4
            20         20.7
            30         30.6
            40         40.4
            50         50.2
            60         60.0

    """)
}

test "a run that's malformed or doesn't fit is refused, and the folder is left alone"
    with scenarios {
  (text, message) = each(
    ("{cube()}metered dips=100:0", "line 3: a run needs two or more dips"),
    (
      "{cube()}metered dips=400:0,900:505\nmetered dips=empty:0,400.1:404",
      "line 4: this run overlaps an earlier one on the stick",
    ),
    (
      drum_tank.replace("opening", "metered dips=300:0,1170:2160\nopening"),
      "line 2: a dip of 1,170.0 mm is above the overflow, at 1,165.6 mm",
    ),
    (
      "{cube()}metered dips=100:0,300:202,800:335",
      "line 3: a leg is under half what the shape gives: from 300.0 mm to 800.0 mm, the meter gave 133.0 L and the shape 500.0 L",
    ),
  )

  expect_refusal(text, 100, message)
}

test "a draw-off and a fill are both used, and the one that's 10% out is warned of" with scenarios {
  tank = "{cube()}metered dips=900:48210.5,700:48414.5,520:48587.3\nmetered dips=100:0,310:231"
  stdout = """
    Tank
    The stick is 1,000.0 mm from its tip to the rim of the opening.
    It can't detect the lowest 0.0 L.
    The opening overflows above 1,017.8 L, at 1,000.0 mm.
    From 100.0 mm to 310.0 mm, the meter gave 231.0 L and the shape 210.0 L.
    From 520.0 mm to 700.0 mm, the meter gave 172.8 L and the shape 180.0 L.
    From 700.0 mm to 900.0 mm, the meter gave 204.0 L and the shape 200.0 L.

        Liters  mm from tip
           150        145.5
           300        281.9
           450        429.0
           600        581.5
           750        735.5
           900        882.6

    """
  warning = "line 4: a leg differs from the shape by more than 5%: from 100.0 mm to 310.0 mm, the meter gave 231.0 L and the shape 210.0 L"
  expect_table(tank, 150, stdout, warning)
}

test "the README's fill of the paddock tank gives the legs that it shows" with scenarios {
  output = output_of("{paddock.utf8_lossy()}metered dips=empty:0,242:500,409:1000,full:3068")
  expect output.stderr == ""
  expect output.stdout.lines()[3..7] == [
    "The opening overflows above 3,068.0 L, at 1,311.3 mm.",
    "From empty to 242.0 mm, the meter gave 500.0 L and the shape 481.4 L.",
    "From 242.0 mm to 409.0 mm, the meter gave 500.0 L and the shape 489.8 L.",
    "From 409.0 mm to 1,311.3 mm, the meter gave 2,068.0 L and the shape 2,019.3 L.",
  ]
}

test "the gauge stops at an overflow pipe, and a round volume exactly there is marked"
    with scenarios {
  tank = "{cube()}overflow at=1000,0,750"
  expect_table(tank, 250, """
    Tank
    The stick is 1,000.0 mm from its tip to the rim of the opening.
    It can't detect the lowest 0.0 L.
    The overflow pipe runs above 750.0 L, at 750.0 mm.

        Liters  mm from tip
           250        250.0
           500        500.0
           750        750.0

    """)
}

test "a pipe tilts with the tank, and its distance is rounded down" with scenarios {
  tank = """
    overflow at=0,0,543.25
    body box length=2000 width=970 height=600
    tilt toward-drain=50/1000
    opening along=1400 diameter=230
    stick square
    """
  expect_table(tank, 200, """
    Tank
    The stick is 600.0 mm from its tip to the rim of the opening.
    It can't detect the lowest 47.5 L.
    The overflow pipe runs above 956.8 L, at 473.2 mm.

        Liters  mm from tip
           200         83.1
           400        186.2
           600        289.3
           800        392.4

    """)
}

test "a pipe may be outside the tank, and to one side" with scenarios {
  tank = """
    body box length=1530 width=1000 height=800
    tilt to-right=100/1000
    opening along=700 diameter=100
    overflow at=200,650,700
    """
  expect_table(tank, 300, """
    Tank
    The stick is 804.0 mm from its tip to the rim of the opening.
    It can't detect the lowest 13.5 L.
    The overflow pipe runs above 971.5 L, at 639.8 mm.

        Liters  mm from tip
           300        203.1
           600        398.2
           900        593.3

    """)
}

test "full is where the pipe runs, though the pipe is described later" with scenarios {
  tank = """
    body cylinder length=2000 diameter=1000
    opening along=1500 diameter=200 neck=100
    metered dips=empty:0,400:600,full:1480
    overflow at=2000,0,880
    """
  expect_table(tank, 250, """
    Tank
    The stick is 1,100.0 mm from its tip to the rim of the opening.
    It can't detect the lowest 0.0 L.
    The overflow pipe runs above 1,480.0 L, at 880.0 mm.
    From empty to 400.0 mm, the meter gave 600.0 L and the shape 586.7 L.
    From 400.0 mm to 880.0 mm, the meter gave 880.0 L and the shape 877.3 L.

        Liters  mm from tip
           250        212.9
           500        349.5
           750        475.5
         1,000        600.8
         1,250        733.5

    """)
}

test "the automatic step ignores what's above the pipe" with scenarios {
  tank = """
    body trough length=1000 widths=0:900,60:900,70:3000,100:3000
    opening along=500 diameter=100
    overflow at=0,0,32
    """
  expect_table(tank, none, """
    Tank
    The stick is 100.0 mm from its tip to the rim of the opening.
    It can't detect the lowest 0.0 L.
    The overflow pipe runs above 28.8 L, at 32.0 mm.

        Liters  mm from tip
             5          5.6
            10         11.2
            15         16.7
            20         22.3
            25         27.8

    """)
}

const too_low = "the overflow pipe is at or below the level of the stick's tip"

test "a bad overflow line, or a dip above it, is refused, and the folder is left alone"
    with scenarios {
  sloping = """
    body box length=2000 width=1000 height=600
    tilt toward-drain=50/1000
    overflow at=0,0,60
    opening along=1400 diameter=230
    stick square
    """
  (text, message) = each(
    (
      "{cube()}metered dips=100:0,850.1:750\noverflow at=1000,0,850",
      "line 3: a dip of 850.1 mm is above the overflow, at 850.0 mm",
    ),
    (sloping, "line 3: {too_low}"),
    (sloping.replace("0,0,60", "0,0,70"), "line 3: {too_low}"),  // Just level with the tip.
    ("{cube()}overflow at=0,0,0", "line 3: {too_low}"),
    ("{cube()}obstruction box from=0,-50,0 to=600,50,90\noverflow at=0,0,90", "line 4: {too_low}"),
    (
      "{cube()}overflow at=0,0,0.05",
      "the stick reads from 0.0 L to 0.0 L, which has no multiple of 100 L",
    ),
    (
      "{cube()}overflow at=1000,0,850\noverflow at=0,0,800",
      "line 4: there's already a line for overflow",
    ),
    ("{cube()}overflow", "line 3: at is missing"),
  )

  expect_refusal(text, 100, message)
}

// The drum's hole has no neck, and so overflows at its sides, at 1,165.69 mm. Its rim's center is
// at 1,200 mm.
test "a pipe that's above the opening's overflow changes neither the table nor the pictures"
    with scenarios {
  tank = "{drum_tank}{each("", "metered dips=empty:0,full:2700\n")}"
  piped = output_of("{tank}overflow at=0,0,{each("1165.7", "1190", "100000")}")
  plain = output_of(tank)
  expect piped.stdout == plain.stdout and piped.pictures == plain.pictures
}

test "the user is warned of such a pipe, and still can't dip above the opening" with scenarios {
  tank = "{drum_tank}overflow at=0,0,1190\n"
  warning = "line 3: the opening overflows before the liquid reaches the overflow pipe, so the gauge stops at the opening"
  expect_table(tank, none, output_of(drum_tank).stdout, warning)

  message = "line 4: a dip of 1,170.0 mm is above the overflow, at 1,165.6 mm"
  expect_refusal("{tank}metered dips=300:0,1170:2160", none, message)
}

// The volume is the cylinder's, less a segment that's 34.4 mm deep.
test "a pipe that's level with the opening's overflow is said to run" with scenarios {
  output = output_of("{drum_tank}overflow at=0,0,{each("1165.6", "1165.69")}")
  expect output.stderr == ""
  expect output.stdout.lines()[3] == "The overflow pipe runs above 2,692.2 L, at 1,165.6 mm."
}

test "the README's pipe in the paddock tank gives the line that it shows" with scenarios {
  output = output_of("{paddock.utf8_lossy()}overflow at=2400,0,1000")
  expect output.stdout.lines()[3] == "The overflow pipe runs above 2,790.8 L, at 1,028.4 mm."
}

test "the stick passes a ball that it only grazes, and rests on one that's any closer"
    with scenarios {
  tank = "{long_box}obstruction ball center=600,0,250 diameter=200"
  expect_table(tank, 400, """
    Tank
    The stick is 1,000.0 mm from its tip to the rim of the opening.
    It can't detect the lowest 0.0 L.
    The opening overflows above 1,995.8 L, at 1,000.0 mm.

        Liters  mm from tip
           400        200.4
           800        402.1
         1,200        602.1
         1,600        802.1

    """)
  closer = gauge_of(tank.replace("600,", "599.9,"))
  expect closer.rim_at() == 7455 and closer.dip.rests_on_obstruction
}

test "an extra that's wholly inside the body is refused, and the folder is left alone"
    with scenarios {
  domed = """
    body cylinder length=2400 diameter=1200 ends=dome:250
    opening along=1900 diameter=400
    extra pipe from=300,0,-150 to=300,0,100 diameter=200
    extra ball center=0,0,600 diameter=400
    extra ball center=900,0,600 diameter=400
    """
  (text, line) = each(("{long_box}extra box from=1400,-250,400 to=1900,250,0", 3), (domed, 4))
  expect_refusal(text, 200, "line {line}: this extra is wholly inside the body, so it adds no room")
}

test "an extra that stands out of the body by 1 mm is counted" with scenarios {
  expect_table("{long_box}extra box from=1400,-300,-1 to=1900,300,400", 500, """
    Tank
    The stick is 1,000.0 mm from its tip to the rim of the opening.
    It can't detect the lowest 0.3 L.
    The opening overflows above 2,000.3 L, at 1,000.0 mm.

        Liters  mm from tip
           500        249.9
         1,000        499.9
         1,500        749.9
         2,000        999.9

    """)
}

test "the user is warned of a tip on a steep wall, and still gets the table" with scenarios {
  tank = """
    body box length=1500 width=1000 height=2000
    tilt toward-drain=80/1000
    opening along=120 diameter=200
    """
  stdout = """
    Tank
    The stick is 1,504.8 mm from its tip to the rim of the opening.
    It can't detect the lowest 660.0 L.
    The opening overflows above 2,912.4 L, at 1,496.8 mm.

        Liters  mm from tip
         1,000        226.0
         1,500        558.3
         2,000        890.5
         2,500      1,222.8

    """
  warning = "the stick stops on a steep wall, and may slide down it"
  expect_table(tank, 500, stdout, warning)
}

test "a round volume exactly at the pipe is marked, where the walls lean" with scenarios {
  opening = "opening along=500 diameter=300"
  narrowing = "body trough length=6000 widths=0:3000,1200:600\n{opening}\noverflow at=0,0,1000"
  expect_table(narrowing, 2000, """
    Tank
    The stick is 1,200.0 mm from its tip to the rim of the opening.
    It can't detect the lowest 0.0 L.
    The overflow pipe runs above 12,000.0 L, at 1,000.0 mm.

        Liters  mm from tip
         2,000        115.6
         4,000        241.7
         6,000        382.0
         8,000        542.6
        10,000        736.3
        12,000      1,000.0

    """)
}

test "so it is above a shoulder" with scenarios {
  tank = """
    body trough length=4000 widths=0:1200,1500:1200,1900:400
    opening along=500 diameter=300
    overflow at=0,0,1750
    """
  expect_table(tank, 1630, """
    Tank
    The stick is 1,900.0 mm from its tip to the rim of the opening.
    It can't detect the lowest 0.0 L.
    The overflow pipe runs above 8,150.0 L, at 1,750.0 mm.

        Liters  mm from tip
         1,630        339.6
         3,260        679.2
         4,890      1,018.8
         6,520      1,358.4
         8,150      1,750.0

    """)
}

test "an obstruction in the open air, where a lying tank's top was, is refused" with scenarios {
  tank = """
    body cylinder length=100 diameter=1200 ends=dome:600
    opening along=50 diameter=600 neck=20
    obstruction box from=30,-20,1175 to=70,20,1195
    """
  expect_refusal(tank, 100, "line 3: this obstruction doesn't reach into the tank")
}

// The hashes are of tables with a mark at every liter, so that even a slight shift would show.
test "cutting a peak away moves no mark" with scenarios {
  (body, opening, hash) = each(
    (
      "body upright height=1500 diameter=1400 top=cone:700",
      "along=0 diameter=600",
      "465ebcfb8f75537b",
    ),
    (
      "body upright height=1500 diameter=1400 top=dome:700",
      "along=90 diameter=600 neck=20",
      "5c4203032e47fc2e",
    ),
    (
      "body cylinder length=100 diameter=2400 ends=dome:1200",
      "along=50 diameter=900 neck=20",
      "fefdd1b773fba3ff",
    ),
  )

  output = output_of("{body}\nopening {opening}\ntilt toward-drain=10", "--step 1")
  expect codec.hex(sha256.sha256(output.stdout)).starts_with(hash)
}
