fn field(value: Str) -> Fields { Fields(["x={value}"], ["x"]) }

test "a word that's misspelled, repeated or not a field is a mistake" {
  expect Fields(["lenght=1"], ["length", "width"]) fails Mistake {
    message: "\"lenght\" isn't one of length, width",
  }

  expect Fields(["x=1", "x=2"], ["x"]) fails Mistake { message: "x is given twice" }
  expect Fields(["x", "=", "1"], ["x"]) fails Mistake { .. }
  expect Fields([], ["x"]).size("x") fails Mistake { message: "x is missing" }
}

test "a size is a plain number in range" {
  expect field("1200.5").size("x") == 1200.5
  expect field("0").size_or_zero("x") == 0.0
  expect field("1e-300").size_or_zero("x") fails Mistake { .. }
  expect field("0").size("x") fails Mistake { message: "x=0 should be from 0.1 to 100000 mm" }
  expect field(each("", "-5", "1,200", "12mm", "100001", "1e999", "nan", "inf"))
    .size("x") fails Mistake { .. }
}

test "a point has three numbers" {
  expect field("10,-20,30.5").point("x") == vec3(10.0, -20.0, 30.5)
  expect field(each("1,2", "1,200,0,300", "1,,3", "1,2,1e9")).point("x") fails Mistake { .. }
}

test "a slope is in degrees, or a fall over a distance" {
  expect field("-2.5").slope("x") == -2.5
  expect field("1000/1000").slope("x") == 45.0
  expect (field("35/1000").slope("x") - 2.00453).abs() < 1e-5
  expect field(each("46", "-46", "2/1", "1/0", "1/", "3%")).slope("x") fails Mistake { .. }
}

test "an end has a shape and a depth that fit its body" {
  expect field("flat").end("x", 1000.0) is none
  expect field("cone:700").end("x", 1000.0) == End { shape: :cone, depth: 700.0 }
  expect field(each("dome", "dome:0", "dome:501", "round:10")).end("x", 1000.0) fails Mistake { .. }
}

test "stations rise from the floor" {
  expect field("0:0,300:900").stations("x", true)
    == [Station { height: 0.0, width: 0.0 }, Station { height: 300.0, width: 900.0 }]
  expect field("0:0,300:900").stations("x", false) fails Mistake { .. }
  expect field(each("0:5", "1:5,2:5", "0:5,9:5,9:6", "0:5,9:5,8:5", "0:5,9:0", "0:1,200,9:5"))
    .stations("x", true) fails Mistake { .. }
}
