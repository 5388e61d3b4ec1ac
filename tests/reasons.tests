// The words in which an unreadable trap's reason is given.

import system { FakeDisk }
import /src/recorder
import ./helpers { hot_rows, log_of, report_on, report_with, save_files }

with Fs, Disk, FileInfo, FileControl = FakeDisk.new()

// Twenty seconds at -20 dBFS.
fn blowing() -> List<u8> { recorder.with_float_peaks([0.1; 200]) }

test "a fault on the sheet is named" {
  (columns, cells, reason) = each(
    ("", "7\nA,8", "the pressure on line 3 differs from an earlier line's"),
    ("return_barg", "7,7", "it can't drain, since its return pressure isn't below its line's"),
    ("in_service", "7,maybe", "the in_service on line 2 isn't yes or no"),
  )
  save_files("A", blowing(), log_of(hot_rows))
  expect "{report_with(columns, cells).label}" == "unreadable: {reason}"
}

test "a fault in the recording or its sound is named" {
  whole = blowing()
  (recording, reason): (List<u8>, Str) = each(
    (whole[..whole.size - 1], "the recording was cut short"),
    (
      recorder.with_float_peaks([0.001; 200]),
      "it's hot, but didn't discharge during the recording",
    ),
    (
      recorder.sketched("##########.........."),
      "the sound is neither continuous, silent nor broken by two gaps",
    ),
  )
  expect "{report_on(recording).label}" == "unreadable: {reason}"
}

test "a fault in the log or its temperatures is named" {
  (rows, reason) = each(
    ("1,168,165\n0,168,165", "the temperature log goes back in time on line 3"),
    (
      "0,168,999.9",
      "the temperature log doesn't have a time and two temperatures from -90 to 700 °C on line 2",
    ),
    ("0,100,169", "it's cold upstream and hot downstream, so check the thermometers' sides"),
    ("0,200,190", "it's hotter than saturation, so check the line's pressure"),
  )
  expect "{report_on(blowing(), rows).label}" == "unreadable: {reason}"
}
