// resync BUS CAPTURE [--errors N] [--text] [--repair] [--fold]
must only panic explicitly

import cli
import io
import system { Stdout }
import ./bus
import ./byte_order_mark { without_mark }
import ./capture { Capture, are_some_bits, symbols_in }
import ./line_ends { with_line_feeds }
import ./listing
import ./repair
import ./sync
import ./timeline

// Lists the frames, gaps and false syncs in a damaged capture of a serial bus.
data Options {
  bus: cli.File,            // the bus specification
  capture: cli.FileOrDash,  // the recorded bits, with each byte's highest first, or - for stdin
  errors: sync.Errors = 0,  // how many bits of a sync word may be wrong
  text: Bool,               // the capture is written as the digits 0 and 1
  repair: Bool,             // show the frames in gaps that have one flipped or dropped bit
  fold: Bool,               // show the false syncs under each frame or gap as one row
}

Options is cli.Cli {
  bus as "BUS",
  capture as "CAPTURE",
  errors as "-e --errors",
  text as "-t --text",
  repair as "-r --repair",
  fold as "-f --fold"
}

// Each case holds the message for the user.
type Failure = bad_input(Text) | write_failed(Text)

// Only `run` prints a listing, apart from the help that cli prints.
claim never uses Stdout except [run, cli.read, cli.report]

// What the parsers should be given for a bus file or a text capture.
spec fn text_in(file: [u8]) -> [u8] { with_line_feeds(without_mark(file)) }

fn plain_text(take file: List<u8>) -> List<u8> {
  claim result == text_in(old file)

  line_ends.unified(byte_order_mark.removed(file))
}

fn load_bus(file: cli.File) -> bus.Bus {
  claim if succeeds {
    any io.reader(path) returned opened {
      any io.Reader.read_all(input, _) returned contents {
        path.display() == file.path().display()
          and identical(input, opened)
          and result.is_given_by(text_in(contents))
      }
    }
  }

  text = io.reader(file.path()).read_all() catch e { fail Failure.bad_input("{e.unquoted()}") }
  bus.parse(plain_text(text)) catch e { fail Failure.bad_input("{file.text()}: {e}") }
}

fn load_capture(file: cli.FileOrDash, is_text: Bool) -> Capture {
  claim if succeeds {
    any io.reader_or_stdin(path) returned opened {
      any io.Reader.read_all(input, _) returned contents {
        identical(path, file.path())
          and identical(input, opened)
          and if is_text {
            result.has_digits(symbols_in(text_in(contents)))
          } else {
            result.has_bytes(contents) and result.bytes == contents
          }
      }
    }
  }

  bytes = io.reader_or_stdin(file.path()).read_all() catch e {
    fail Failure.bad_input("{e.unquoted()}")
  }

  if not is_text { return capture.from_bytes(bytes) }
  capture.from_text(plain_text(bytes)) catch e { fail Failure.bad_input("{file.text()}: {e}") }
}

fn warn_if_text(raw: [u8]) {
  claim Log.line.calls.size == Int(are_some_bits(symbols_in(text_in(raw))))

  if capture.looks_like_text(raw[byte_order_mark.size_in(raw)..]) {
    Log.line("resync: warning: the capture looks like text; did you mean --text?")
  }
}

fn run(options: Options) {
  // What's printed is the listing of the files that were named, with the errors that were allowed.
  claim if succeeds {
    any load_bus(bus_file) returned specified {
      any load_capture(capture_file, is_text) returned recorded {
        (bus_file, capture_file, is_text) == (options.bus, options.capture, options.text)
          and io.printed() == listing.text_of(
            timeline.resync(recorded, specified, options.errors),
            if options.repair {
              repair.find(
                timeline.resync(recorded, specified, options.errors).spans,
                recorded,
                specified,
                options.errors,
              )
            } else {
              none
            },
            options.fold,
            recorded,
            specified,
          )
      }
    }
  }

  // Nothing is listed if either file is refused, and lost output is never passed over.
  claim before Stdout.write(_) { load_bus returned _ and load_capture returned _ }
  claim if load_bus failed _ or load_capture failed _ { fails and io.printed() == "" }
  claim after Stdout.write(_) returned _ { Stdout.flush called }
  claim if succeeds { last Stdout.flush returned :done }

  // There's one warning if a raw capture would have had bits as text, and otherwise none.
  claim if load_bus failed _ or load_capture failed _ { Log.line never called }
  claim every load_capture(_, _) returned recorded {
    Log.line.calls.size
      == Int(not options.text and are_some_bits(symbols_in(text_in(recorded.bytes))))
  }

  specified = load_bus(options.bus)
  recorded = load_capture(options.capture, options.text)
  if not options.text { warn_if_text(recorded.bytes) }

  found = timeline.resync(recorded, specified, options.errors)
  repairs = if options.repair {
    repair.find(found.spans, recorded, specified, options.errors)
  } else {
    none
  }

  listing.print(found, repairs, options.fold, recorded, specified)
  if Stdout.flush() is :failed(reason) {
    lost = io.Error { path: "standard output", reason }
    fail Failure.write_failed("the output is incomplete: {lost.text()}")
  }
}

// Prints the message on standard error, with any control characters escaped, and returns the code.
fn report_error(exit_code: u8, message: Str) -> u8 {
  io.report(exit_code, "resync: {system.unquoted_line(message)}")
}

fn main() -> u8 {
  claim before run(options) {
    last cli.read<Options>(_, _, _, _, _) returned given and given == options
  }

  // Options that are accepted get one scan, and the exit code is 0 just if that succeeded.
  claim if cli.read<Options>(_, _, _, _, _) returned _ {
    run.calls.size == 1 and (result == 0) == (run returned _)
  }

  claim if run failed _ { result != 0 }

  options = cli.read<Options>("resync") catch e { return cli.report(e) }
  run(options) catch failure {
    return match failure {
      :bad_input(message) => report_error(2, message)
      :write_failed(message) => report_error(3, message)
    }
  }

  0
}
