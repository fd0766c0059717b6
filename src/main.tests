// What the tests in commands/ share. They run the real main on a simulated machine.
import sim
import server/scenarios { CommandResult, write_file }
import ./plain_table
import ./ticks { micros_at }

pub const show = "# Act 1\r\n0\r\n1504000  # house to half\r\n9000000"

pub const packed_show: [u8; 15] = [
  'C', 'U', 'E', 2, 100, 3, 0, 150, 255, 0xee, 0x05, 0x1b, 0x78, 0x79, 0xc2,
]

// Runs the scene on a disk that has show.txt and old.cue.
pub fn with_tool(scene: fn()) {
  scenarios.run(main, autostart: false, files: [("show.txt", show), ("old.cue", "old")], scene)
}

// With tiny sizes, a short file takes the paths that a long one does.
pub fn tool_with(sizes: Sizes) -> u8 { main_with(sizes) }

// Runs the scene on an empty disk.
pub fn with_sizes(sizes: Sizes, scene: fn()) {
  scenarios.run(() => tool_with(sizes), autostart: false, scene)
}

// Like with_tool, but show.txt is packed as a long list.
pub fn with_tiny_sections(scene: fn()) {
  with_sizes(Sizes { list_section: 8 }, () => {
    write_file("show.txt", show)
    write_file("old.cue", "old")
    scene()
  })
}

// Inputs

pub fn any_sizes() -> Sizes {
  Sizes {
    list_section: 1 + Sim.below(sim.one_of([20, 400, 4000])),
    held_table: sim.one_of([0, 1000]),
    table_piece: 1 + Sim.below(40),
    listing_block: 10 + Sim.below(300),
  }
}

pub fn any_rate() -> Rate {
  if Sim.below(2) == 0 { return Rate.whole(sim.one_of([1, 30, 1000, 999_999])) }
  sim.one_of([rates.video_30, Rate.reduced(25, 2), Rate.reduced(1_000_000, 999_999)])
}

pub fn any_times(count: Size) -> List<Micros> {
  var time = Sim.below(10.pow(Sim.below(19)))
  List.filled_by(count, _ => {
    time += Sim.below(sim.one_of([250_000, 250_000, 60_000_000, 1 << 40]))
    Micros(time)
  })
}

pub fn list_of(times: [Micros]) -> Text { times.map(time => "{time}\n").join("") }

// Expected results

pub const warning =
  "cuepack: warning: this version 1 table has no checksum, so damage may go unnoticed\n"

pub fn refusal(message: Str) -> CommandResult {
  CommandResult { exit_code: 1, stderr: "cuepack: {message}\n" }
}

pub fn unsuited(style: Style, rate: Str) -> CommandResult {
  stderr = "cuepack: {style} timecode doesn't suit a table at {rate} Hz\n"
  CommandResult { exit_code: 2, stderr }
}

pub fn timecode_listing(rate: Str, lines: [Text]) -> CommandResult {
  heading = "# {lines.size} cues at {rate} Hz\n# tick\tmicroseconds\ttimecode\n"
  CommandResult { stdout: heading + lines.map(line => "{line}\n").join("") }
}

pub fn plain_unpack(bytes: [u8], style: Style? = none) -> CommandResult {
  unpacked = plain_table.read(bytes) catch damage { return refusal("{damage}") }

  timecode = if style is some(asked) {
    some(Timecode.of(asked, unpacked.rate) else return unsuited(asked, "{unpacked.rate}"))
  } else {
    none
  }

  var stdout = "# {unpacked.ticks.size.with_noun("cue", "cues")} at {unpacked.rate} Hz\n"
  stdout.add("# tick\tmicroseconds{if style is none { "" } else { "\ttimecode" }}\n")
  for tick in unpacked.ticks {
    stdout.add("{tick}\t{micros_at(tick, unpacked.rate)}")
    if timecode is some(labels) { stdout.add("\t{labels.text(tick)}") }
    stdout.add("\n")
  }

  CommandResult { stdout, stderr: if unpacked.has_checksum { "" } else { warning } }
}
