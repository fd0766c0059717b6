// The command line. It exits with 1 if the input is wrong, and with 2 if the arguments are, or if a
// file can't be read or written.
must be proved

import cli
import io
import ./bench
import ./drafts
import ./listing_lines { Format }
import ./list_file { BeingWritten }
import ./listing
import ./packed
import ./packing
import ./rates { Rate }
import ./refusal { Refusal }
import ./table_file { TableFile, file_holds }
import ./ticks { Micros, Timing }
import ./timecodes { Style, Timecode }

// Packs cue tables for playback controllers.
type Command =
  | pack(cues: cli.File, PackOptions)      // pack a list of start times in microseconds
  | unpack(file: cli.File, UnpackOptions)  // print a packed table's ticks, and when each plays
  | bench(BenchOptions)                    // time the plain encoder against the bulk one

data PackOptions {
  rate: Rate,         // the controller's ticks per second, such as 25, 25/2 or 29.97
  out: cli.File,      // where to write the packed table
  delay: Micros = 0,  // make each cue due this long after its listed time
}

data UnpackOptions {
  timecode: Style?,  // add each tick's timecode, in the style non-drop or drop
}

data BenchOptions {
  long_gaps: bench.Percent = 5,  // the share of gaps that need the escape
}

Command is cli.Cli

PackOptions is cli.Cli {
  rate as "-r --rate RATE", out as "-o --out FILE", delay as "--delay MICROSECONDS"
}

UnpackOptions is cli.Cli { timecode as "--timecode STYLE" }
BenchOptions is cli.Cli { long_gaps as "--long-gaps PERCENT" }

type PieceSize = Size where it > 0

// How many bytes are handled at a time. These change no answer, and the tests make them tiny.
pub data Sizes {
  list_section: PieceSize = 1 << 22,   // what one core packs
  held_table: Size = 1 << 20,          // a table up to this size is read just once
  table_piece: PieceSize = 1 << 17,    // what one core checks
  listing_block: PieceSize = 1 << 19,  // what one write prints
}

fn pack(input: Path, timing: Timing, output: Path, sizes: Sizes) -> u8 {
  claim never panics
  claim never uses files except [files.read, drafts.remove_abandoned, packing.pack]
  claim before drafts.remove_abandoned(beside) { beside == output }
  claim before packing.pack(from, timed, to) {
    from == input
      and timed == timing
      and to == output
      and io.is_same_file(input, output) returned false
  }

  claim if succeeds and result == 0 { packing.pack returned _ }
  claim if succeeds and result == 1 { packing.pack failed Refusal(_) }

  if io.is_same_file(input, output) {
    return cli.report(cli.invalid("cuepack", "--out would overwrite the cue list"))
  }

  // This comes first, since the table may need the room.
  drafts.remove_abandoned(output)
  packing.pack(input, timing, output, sizes.list_section) catch e {
    return match e {
      Refusal(refusal) => io.report(1, "cuepack: {refusal}")
      BeingWritten(_) => io.report(2, "cuepack: a program still has the cue list open for writing")
      io.Error(error) => fail error
    }
  }

  0
}

fn unpack(input: Path, style: Style?, sizes: Sizes) -> u8 {
  claim never panics
  claim never uses files except [files.read]
  claim never uses Stdout except [listing.print]

  // Nothing is printed from a damaged table, and no other table is called damaged.
  claim before listing.print(_, _, _, _) {
    every bytes: List<u8> {
      if file_holds(input, bytes) { packed.ticks_of(bytes) is not none }
    }
  }

  claim every bytes: List<u8> {
    if succeeds and file_holds(input, bytes) {
      result == if packed.ticks_of(bytes) is none { 1 } else if suits(style, bytes) { 0 } else { 2 }
    }
  }

  // Nor is anything printed in a style that doesn't suit the table.
  claim before listing.print(_, _, _, _) {
    every bytes: List<u8> {
      if file_holds(input, bytes) { suits(style, bytes) }
    }
  }

  // The whole listing is printed, once.
  claim listing.print.calls.size <= 1
  claim if succeeds and result == 0 { listing.print returned _ }
  claim every listing.print returned printer {
    every bytes: List<u8> {
      if file_holds(input, bytes) and packed.header_of(bytes) is some(header) {
        packed.ticks_of(bytes) is some(ticks)
          and printer.printed == listing.listing_of(ticks, Format {
            rate: header.rate,
            timecode: timecode_for(style, header.rate),
          })
      }
    }
  }

  // A table is listed with a warning just when it's of version 1.
  claim before listing.print(_, _, _, _) {
    every bytes: List<u8> {
      if file_holds(input, bytes) {
        (warn_of_no_checksum called) == bytes.starts_with("CUE" + [1])
      }
    }
  }

  table = TableFile.open(input, sizes.held_table)
  layout = table.check(sizes.table_piece) catch packed.Damage(damage) {
    return io.report(1, "cuepack: {damage}")
  }

  rate = layout.header.rate
  timecode = timecode_for(style, rate)
  if style is some(asked) and timecode is none {
    return io.report(2, "cuepack: {asked} timecode doesn't suit a table at {rate} Hz")
  }

  // The warning comes first, since a reader that leaves early ends the program.
  if not layout.header.has_checksum { warn_of_no_checksum() }
  _ = listing.print(table, layout, timecode, sizes.listing_block)
  0
}

fn timecode_for(style: Style?, rate: Rate) -> Timecode? { Timecode.of(try style, rate) }

// Whether the table can be listed in this style, or with no timecode if it's none.
spec fn suits(style: Style?, table: [u8]) -> Bool {
  style is none
    or (packed.header_of(table) is some(header) and timecode_for(style, header.rate) is not none)
}

fn warn_of_no_checksum() {
  Log.line("cuepack: warning: this version 1 table has no checksum, so damage may go unnoticed")
}

fn run_bench(long_gaps: bench.Percent) -> u8 {
  Console.print(bench.heading())
  for size in bench.table_sizes { Console.print(bench.measure(size, long_gaps).row()) }
  0
}

fn run(command: Command, sizes: Sizes) -> u8 {
  match command {
    :pack(cues, options) => {
      timing = Timing { rate: options.rate, delay: options.delay }
      pack(cues.path(), timing, options.out.path(), sizes)
    }
    :unpack(file, options) => unpack(file.path(), options.timecode, sizes)
    :bench(options) => run_bench(options.long_gaps)
  }
}

fn read_and_run(sizes: Sizes) -> u8 {
  // Left to itself, cli.read would print the help and end the program.
  command = cli.read<Command>("cuepack", prints_help: false) catch e { return cli.report(e) }
  run(command, sizes) catch e { io.report(2, "cuepack: {e}") }
}

fn main() -> u8 { main_with(Sizes {}) }

fn main_with(sizes: Sizes) -> u8 {
  // A print can't fail, so no run succeeds until the system has confirmed what was printed.
  claim after Console.print(_) returned _ { result != 0 or Stdout.flush returned :done }

  code = read_and_run(sizes)
  if code == 0 and Stdout.flush() is :failed(reason) {
    return io.report(2, "cuepack: {io.error("standard output", reason)}")
  }

  code
}
