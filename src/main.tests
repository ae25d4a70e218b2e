// All three commands together. src/end_to_end/ has the tests of each subject.
import server/scenarios { CommandResult, read_file_bytes, run_command, write_file }
import ./end_to_end/printouts { send_one_and_two }
import ./end_to_end/tool { exists, files_changed_by, packets_in, refusal, with_tool }

const harbor_file = "P6\n12 10\n255\n"
  + "BGlCGkCHlCHmAIkBJkAJmBJmAKmCMkCNlALkDHjCHkBKjDKiBLkDJjwqGwqEyoFDNjCNkCNj"
  + "CIiCIiDLhDLhDMgwqFwpExpEyoGypFEOiDPhDJfELgDKgFLgFNfxqFypExpEyoFwoFDQeEPf"
  + "EKdFMdEMeFNdFOdwoEwoEyoExqExpEEQeFReGLcHNcHOaGOcGObGNbypEwoExoEGRaFQcFSa"
  + "HOaGMaHNaHOaHPaGPaHQaGPaIRaHRaGTaGTaHPaHPaJOaIQaHQZJRaISZJQZITZHTaIUZHTa"
  + "JOZKPZKQZIPZIRZJQZKTZJTZKSZITZIUZJVZJRZKQZJSYJQYJTZLRZLTZKSZLTYJVZJWZJVY"

// Each command works on the files that the earlier ones left.
test "two photographs go from send to the desk, and one is passed on" with scenarios {
  with_tool(() => {
    write_file("harbor.ppm", harbor_file)
    write_file("torn.pkt", "P2 torn on the way")
    harbor_table = """
      Photograph cf044b69: 12 x 10, color, in 10 packets of 80 bytes
      Caption: Dawn
      Credit: Pool
      Place: Sé
      Date: 2028-02-29
      Arrivals  Layer  Picture bytes  Repair bytes     Quality  This or better
             0                                      no picture
           1-2                                      words only          99.99%
           3-4      1             16            98    26.67 dB          99.86%
          5-10      2             80            80    42.95 dB          97.75%

      """
    wording = "--date 2028-02-29 --place Sé --credit Pool --caption Dawn --words-in 1"
    expect run_command("send harbor.ppm -n 10 -s 80 -l 20 {wording} -o a")
      == CommandResult { stdout: harbor_table }

    harbor_packets = packets_in("a")
    expect run_command("send one.pgm -n 4 -s 100 -l 10 -o a")
      == refusal(3, "couldn't write the packets: \"a\": the folder isn't empty")
    expect packets_in("a") == harbor_packets and harbor_packets.size == 10

    only_words = """
      Photograph cf044b69: words only, from 1 packet (the picture needs 3)
      Caption: Dawn
      Credit: Pool
      Place: Sé
      Date: 2028-02-29

      """
    expect run_command("receive a/00009.pkt a/00009.pkt -o desk.ppm") == CommandResult {
      ..refusal(1, "the roughest picture needs 3 packets, and only 1 arrived"),
      stdout: only_words,
    }

    expect not exists("desk.ppm")

    flat_table = """
      Photograph b62ade93: 4 x 4, gray, in 1 packet of 32 bytes
      Arrivals  Layer  Picture bytes  Repair bytes     Quality  This or better
             0                                      no picture
             1      1              0             0    13.32 dB         100.00%

      """
    expect run_command("send one.pgm -n 1 -s 32 -l 0 -o b") == CommandResult { stdout: flat_table }

    flat_report = """
      Photograph b62ade93: 4 x 4, gray, in 1 packet of 32 bytes
      Arrivals  Layer  Picture bytes  Repair bytes     Quality  Arrived
             0                                      no picture
             1      1              0             0    13.32 dB        1
      Saved from 1 packet (0 damaged, 1 repeated or stray): 13.32 dB

      """
    expect run_command("receive a/00004.pkt b -o flat.pgm")
      == CommandResult { stdout: flat_report + only_words }
    expect read_file_bytes("flat.pgm") == concat(["P5\n4 4\n255\n", List.filled(16, u8(128))])

    flat_packets = packets_in("b")
    expect run_command("receive a -o b/00000.pkt")
      == refusal(2, "b/00000.pkt: --out is one of the packets")
    expect packets_in("b") == flat_packets

    harbor_report = """
      Photograph cf044b69: 12 x 10, color, in 10 packets of 80 bytes
      Caption: Dawn
      Credit: Pool
      Place: Sé
      Date: 2028-02-29
      Arrivals  Layer  Picture bytes  Repair bytes     Quality  Arrived
             0                                      no picture
           1-2                                      words only
           3-4      1             16            98    26.67 dB
          5-10      2             80            80    42.95 dB        5
      Saved from 5 packets (1 damaged, 1 repeated or stray): 42.95 dB

      """
    arrived = "b torn.pkt a/00009.pkt a/00001.pkt a/00006.pkt a/00004.pkt a/00007.pkt"
    expect run_command("receive {arrived} --id cf044b69 -o desk.ppm")
      == CommandResult { stdout: harbor_report }
    header = "P6\n# Caption: Dawn\n# Credit: Pool\n# Place: Sé\n# Date: 2028-02-29\n12 10\n255\n"
    expect read_file_bytes("desk.ppm") is some(saved) and saved.starts_with(header)

    passed_on = """
      Photograph 38090854: 12 x 10, color, in 4 packets of 800 bytes
      Caption: Dawn
      Credit: Staff
      Place: Sé
      Date: 2028-02-29
      Arrivals  Layer  Picture bytes  Repair bytes     Quality  This or better
             0                                      no picture
           1-4      1            734         2,250       exact          99.94%

      """
    expect run_command("plan desk.ppm -n 4 -s 800 -l 10 --credit Staff")
      == CommandResult { stdout: passed_on }
  })
}

test "plan writes nothing, send only in its --out, and words alone nothing" with scenarios {
  with_tool(() => {
    send_one_and_two()
    options = "one.pgm -n 2 -s 48 -l 0 --credit Al --words-in 1"
    expect files_changed_by("plan {options}").is_empty()
    expect files_changed_by("send {options} -o a").is_empty()
    expect files_changed_by("send {options} -o c") == ["c/00000.pkt", "c/00001.pkt"]
    expect files_changed_by("receive c/00001.pkt -o got").is_empty()
    expect files_changed_by("receive c -o got") == ["got"]
  })
}
