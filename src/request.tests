fn message(peaks: Str = "", lines: Str = "", rest: Str = `"tolerance":1`) -> Text {
  `{"peaks":[` + peaks + `],"lines":[` + lines + "]," + rest + "}"
}

fn peaks_at(positions: [Int]) -> Text {
  positions.map(position => `{"height":1,"position":` + "{position}}").join(",")
}

fn lines_at(energies: [Int]) -> Text {
  energies.map(energy => `{"name":"x","energy":` + "{energy}}").join(",")
}

fn refusal(datagram: Str) -> Text {
  _ = decode(datagram) catch e { return e.reason }
  "accepted"
}

test "both lists are put in order" {
  request = decode(message(peaks_at([30, 10, 20]), lines_at([7, 5])))
  expect request.tall.map(peak => peak.position) == [10.0, 20.0, 30.0]
  expect request.lines.map(line => line.energy) == [5.0, 7.0]
}

test "a line's intensity is 100 if it's left out" {
  expect decode(message(lines: lines_at([5]))).lines[0].intensity == 100.0
}

test "two entries at one place are refused" {
  expect refusal(message(peaks_at([5, 9, 5]))) == "two peaks are at 5, so merge them into one"
  expect refusal(message(lines: lines_at([5, 5]))) == "two lines are at 5, so merge them into one"
}

test "a list may reach its limit, and not pass it" {
  numbers = List.filled_by(201, i => i)
  expect refusal(message(peaks_at(numbers[..100]), lines_at(numbers[..200]))) == "accepted"
  expect refusal(message(peaks_at(numbers[..101]))) == "more than 100 peaks"
  expect refusal(message(lines: lines_at(numbers))) == "more than 200 lines"
}

fn faint_at(positions: [Int]) -> Text { peaks_at(positions).replace(`"height":1`, `"height":0`) }

// The tall peaks have a height of 1, and the faint ones 0.
fn two_heights(tall: [Int], faint: [Int], rest: Str = `"tolerance":1,"min_height":1`) -> Text {
  message(peaks_at(tall) + "," + faint_at(faint), rest: rest)
}

test "a peak is faint if it's below min_height, which is 0 if it's left out" {
  request = decode(two_heights([30, 10], [40, 20]))
  expect request.tall.map(peak => peak.position) == [10.0, 30.0]
  expect request.faint.map(peak => peak.position) == [20.0, 40.0]
  rest = each(`"tolerance":1`, `"tolerance":1,"min_height":0`)
  expect decode(two_heights([30, 10], [40, 20], rest)).tall.size == 4
}

test "faint peaks are checked like any others, and count toward the limit" {
  expect refusal(two_heights([5, 9], [5])) == "two peaks are at 5, so merge them into one"
  expect refusal(two_heights([9], [5, 5])) == "two peaks are at 5, so merge them into one"
  numbers = List.filled_by(101, i => i)
  expect refusal(two_heights(numbers[..3], numbers[3..100])) == "accepted"
  expect refusal(two_heights(numbers[..3], numbers[3..])) == "more than 100 peaks"
}

test "a value that's out of range is refused by name" {
  expect refusal(message(rest: `"tolerance":1,"min_height":-1`))
    == `"min_height": must be from 0 to 1e15`
  expect refusal(message(rest: `"tolerance":0`)) == `"tolerance": must be from 1e-6 to 1e9`
  expect refusal(message(peaks_at([1, 2_000_000_000])))
    == `"peaks[1].position": must be from -1e9 to 1e9`
  expect refusal(message(`{"position":1,"height":-1}`))
    == `"peaks[0].height": must be from 0 to 1e15`
  expect refusal(message(`{"position":1e999,"height":1}`)).starts_with(`"peaks[0].position"`)
  expect refusal(message(lines: `{"name":"a\n","energy":1}`)).starts_with(`"lines[0].name"`)
}

test "entries have to be 0.000001 apart" {
  (second, is_accepted) = each(("0.000001", true), ("0.00000099", false))
  peaks = peaks_at([0]) + `,{"height":1,"position":` + second + "}"
  lines = lines_at([0]) + `,{"name":"x","energy":` + second + "}"
  expect (refusal(message(peaks)) == "accepted") == is_accepted
  expect (refusal(message(lines: lines)) == "accepted") == is_accepted
}

// The `#` in the template is replaced by the value.
fn accepts(template: Str, value: Str) -> Bool {
  refusal(template.replace("#", value)) == "accepted"
}

test "each value may reach both ends of its range, and not pass them" {
  number = ["-1000000000.001", "-1e9", "1e9", "1000000000.001"]
  amount = ["-1e-300", "0", "1e15", "1000000000000001"]
  distance = ["0.00000099", "0.000001", "1e9", "1000000000.001"]
  (longest, too_long) = ("é".repeat(24), "é".repeat(24) + "x")
  label = ["", " ", longest[..], too_long[..]]
  (template, values) = each(
    (message(`{"position":#,"height":1}`), number),
    (message(`{"position":1,"height":#}`), amount),
    (message(lines: `{"name":"#","energy":1}`), label),
    (message(lines: `{"name":"x","energy":#}`), number),
    (message(lines: `{"name":"x","energy":1,"intensity":#}`), amount),
    (message(rest: `"tolerance":#`), distance),
    (message(rest: `"tolerance":1,"max_bow":#`), distance),
    (message(rest: `"tolerance":1,"min_height":#`), amount),
    (message(rest: `"tolerance":1,"id":"#"`), label),
    (message(rest: `"tolerance":1,"strong_intensity":#`), amount),
    (message(rest: `"tolerance":1,"previous":{"scale":#,"offset":0}`), number),
    (message(rest: `"tolerance":1,"previous":{"scale":1,"offset":#}`), number),
    (message(rest: `"tolerance":1,"previous":{"scale":1,"offset":0,"curvature":#}`), number),
    (message(rest: `"tolerance":1,"previous":{"scale":1,"offset":0,"max_shift":#}`), distance),
  )
  expect values.map(value => accepts(template, value)) == [false, true, true, false]
}

test "a misspelled field is refused, in a message of bounded size" {
  expect refusal(message(rest: `"tolerance":1,"strong":5`)).contains("strong")
  expect refusal(message(rest: `"tolerance":1,"previous":{"scale":1,"offset":0,"shift":5}`))
    .contains("shift")
  expect refusal(message(rest: "\"{"x".repeat(5000)}\":5")).size <= 200
}

expect id_in(`{"id":"run 7","peaks":3}`) == "run 7"
expect id_in(`{"id":7}`) is none
expect id_in(`{"id":"run 7"`) is none
