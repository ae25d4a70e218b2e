// What the commands print, and some transmissions whose printouts are known.
import server/scenarios { CommandResult, run_command }
import ./tool { refusal }

// Returns the id from the title that a table or a report starts with.
pub fn id_in(stdout: Str) -> Text {
  title = stdout.strip_prefix("Photograph ") else panic("it starts with a title")
  copy title.cut(':').0
}

// The ids of one.pgm and two.pgm, as `send_one_and_two` sends them.
pub const one_id = "2c2c6f53"
pub const two_id = "01c8b858"

// Sends one.pgm to a/ and two.pgm to b/. Any one of a photograph's four packets gives it exactly.
pub fn send_one_and_two() {
  expect run_command("send one.pgm -n 4 -s 100 -l 10 -o a")
    == CommandResult { stdout: sender_table(one_id) }
  expect run_command("send two.pgm -n 4 -s 100 -l 10 -o b")
    == CommandResult { stdout: sender_table(two_id) }
}

pub fn sender_table(id: Str) -> Text {
  """
    Photograph {id}: 4 x 4, gray, in 4 packets of 100 bytes
    Arrivals  Layer  Picture bytes  Repair bytes     Quality  This or better
           0                                      no picture
         1-4      1             68           252       exact          99.94%

    """
}

pub fn receiver_report(id: Str, used: Int, damaged: Int, stray: Int) -> Text {
  packets = if used == 1 { "1 packet" } else { "{used} packets" }
  """
    Photograph {id}: 4 x 4, gray, in 4 packets of 100 bytes
    Arrivals  Layer  Picture bytes  Repair bytes     Quality  Arrived
           0                                      no picture
         1-4      1             68           252       exact        {used}
    Saved from {packets} ({damaged} damaged, {stray} repeated or stray): exact

    """
}

// The arguments that send face.pgm in two layers, and what they give.
pub const face = "face.pgm -n 8 -s 48 -l 30"
pub const face_table = """
  Photograph 57629086: 16 x 12, gray, in 8 packets of 48 bytes
  Arrivals  Layer  Picture bytes  Repair bytes     Quality  This or better
       0-1                                      no picture
       2-3      1             14           120    28.10 dB          99.44%
       4-8      2             48            48    37.92 dB          90.90%

  """
pub const face_packets: List<Text> = List.filled_by(8, number => "0000{number}.pkt")

// What `plan` and `send` give for the face if its preview can't be saved.
pub fn preview_not_saved(why: Str) -> CommandResult {
  CommandResult { ..refusal(3, "the preview wasn't saved: {why}"), stdout: face_table }
}
