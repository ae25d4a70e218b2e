// Runs the real main on a simulated machine, for the other tests in this folder.
import file_details
import io
import system
import unix { FileControl, FileInfo }
import server/scenarios { CommandResult, main_host, read_file_bytes, run_command, write_file }
import /src/main
import /src/netpbm
import /src/packet { Count, Label, Layout, Packet }
import /src/picture { Picture }
import /src/samples { painted }
import /src/words { Words }

// The photographs that every test starts with.
pub const sun = painted(48, 32, :rgb, :scene)
const sun_file = file_of(sun)
pub const static_file = file_of(painted(9, 7, :gray, :noise))
pub const one_file = "P5\n4 4\n255\nABCDEFGHIJKLMNcL"
pub const two_file = "P5\n4 4\n255\nzzzzaaaazzzzaaaf"

pub const face_file = "P5\n16 12\n255\n"
  + "BBDECCGFFFIIJHIIDBBDCFDGHIIJJIJIBCFDFGGHIyIJIJIKCECEFGEqwwquHLJJ"
  + "EFGDEEvyuxtxsILJCDDFHHytrpuuuKMNGGEGIstvtxtxupNMDHFFHJuuytwpyKKN"
  + "GHHHHIruuyttvKLMGGHHIIKqqyuuLOMMHGJIIHIJLyLMNLONIIIKJLKMMKNMMMPQ"

pub fn file_of(original: Picture) -> List<u8> {
  concat([netpbm.header(original.shape, Words.new()), original.samples])
}

// For a test that doesn't mind what the allowance is.
pub const usual_link = "-n 8 -s 240 -l 30"

pub fn with_tool(scene: fn()) {
  scenarios.run(main.main, autostart: false, () => {
    write_file("sun.ppm", sun_file)
    write_file("static.pgm", static_file)
    write_file("one.pgm", one_file)
    write_file("two.pgm", two_file)
    write_file("face.pgm", face_file)
    scene()
  })
}

pub fn make_link(target: Str, at: Str) {
  main_host().edit_disk(disk => {
    with Fs, Disk, FileInfo, FileControl = edit disk {
      file_details.make_symlink(system.any_path(target), system.any_path(at))
    }
  })
}

pub fn exists(path: Str) -> Bool {
  main_host().edit_disk(disk => {
    with Fs, Disk, FileInfo, FileControl = edit disk { io.exists(system.any_path(path)) }
  })
}

// Lists the files in a folder, and in those below it.
pub fn names_in(folder: Str) -> List<Text> {
  paths = main_host().edit_disk(disk => disk.files.keys())
  paths.filter_map(path => path.strip_prefix("{folder}/").map(name => copy name)).sorted()
}

pub fn packet_at(path: Str) -> List<u8> { read_file_bytes(path) else panic("the packet was sent") }

pub fn packets_in(folder: Str) -> List<List<u8>> {
  expect not names_in(folder).is_empty()
  names_in(folder).map(name => packet_at("{folder}/{name}"))
}

// Runs a command, and returns the names of the files that it made, changed or removed.
pub fn files_changed_by(command: Str) -> List<Text> {
  before = main_host().edit_disk(disk => copy disk.files)
  _ = run_command(command)
  after = main_host().edit_disk(disk => copy disk.files)
  Set.of(before.keys() + after.keys())
    .keys()
    .filter(name => before.get(name) != after.get(name))
    .sorted()
}

// Runs a command once for each of its disk calls, with that call failing, and checks each run. It
// stops at the first run that makes too few calls to meet its fault.
pub fn with_each_failing_call(command: Str, check: fn()) {
  var failing = 0
  loop {
    main_host().edit_disk(disk => { disk.failing_calls = [failing] })
    _ = run_command(command)
    left = main_host().edit_disk(disk => replace(edit disk.failing_calls, []))
    check()
    if not left.is_empty() { break }
    failing += 1
  }

  expect failing > 0
}

pub fn refusal(exit_code: u8, message: Str) -> CommandResult {
  CommandResult { exit_code, stderr: "onepass: {message}\n" }
}

// Expects `send` and `plan` to refuse one.pgm with these options, and to write nothing.
pub fn expect_refusal(options: Str, message: Str) {
  for command in ["send -o refused", "plan"] {
    expect run_command("{command} one.pgm -l 10 {options}") == refusal(2, message)
  }

  expect not exists("refused")
}

// Writes a packet with this id that's all of another photograph, or half of what that needs.
pub fn write_twin(id: u32, first_need: Count) {
  label = Label { id, layout: Layout { count: 2, size: 32 }, first_need }
  write_file("twin", Packet { label, number: 0, payload: List.filled(16, u8(0)) }.encode())
}
