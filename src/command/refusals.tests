// What the command says and exits with when it can't give a listing.
import server/scenarios { run_command, start_command, write_file }
import ../main { demo_bus_file, with_tool }
import ./helpers { BusFile, byte_bus, mark, refusal }

const unknown_key = "the key must be one of sync, address_bits, length_bits, max_length, "
  + "check_bits, check_polynomial, check_initial, check_final_xor"

test "bad input is refused with 2, and nothing is listed" with scenarios {
  with_tool(() => {
    write_file("odd.bus", "sync = 0xfffffffff")
    expect run_command("x demo.txt") == refusal("x: no such file or folder")
    expect run_command("demo.bus x") == refusal("x: no such file or folder")
    expect run_command("demo.txt demo.bus") == refusal("demo.txt: line 4: expected key = value")
    expect run_command("odd.bus demo.txt")
      == refusal("odd.bus: line 1: sync must be a number from 0 to 4294967295")
    expect run_command("demo.bus demo.bus -t")
      == refusal("demo.bus: line 2, column 1: expected 0 or 1")
    expect run_command("demo.bus demo.txt -e 33")
      == refusal("--errors must be 0 to 32 (see --help)")
  })
}

test "a bus file's refusal says what's wrong with it" with scenarios {
  with_tool(() => {
    write_file("unknown", concat([demo_bus_file, "Sync = 1"]))
    write_file("repeated", concat([demo_bus_file, "length_bits = 6"]))
    write_file("empty", "")
    expect run_command("unknown demo.txt") == refusal("unknown: line 10: {unknown_key}")
    expect run_command("repeated demo.txt")
      == refusal("repeated: line 10: length_bits is given twice")
    expect run_command("empty demo.txt") == refusal("empty: sync is missing")
  })
}

test "a repeated key, a polynomial of 0 and 33 errors are refused, with no warning" with scenarios {
  on = BusFile { check_final_xor: 0 }
  with_tool(() => {
    write_file("bus", on.text())
    write_file("repeated", on.text() + "length_bits = 8\n")
    write_file("zero", BusFile { ..on, check_polynomial: 0 }.text())
    write_file("capture", "0101\n")
    expect run_command("repeated capture")
      == refusal("repeated: line 8: length_bits is given twice")
    expect run_command("zero capture --text")
      == refusal("zero: line 5: check_polynomial must be a number from 1 to 65535")
    expect run_command("bus capture --text --errors 33")
      == refusal("--errors must be 0 to 32 (see --help)")
  })
}

test "a refusal's line is the same with any kind of line break" with scenarios {
  line_break = each("\n", "\r\n", "\r")
  with_tool(() => {
    write_file("odd", ["# odd", "", "01x"].join(line_break))
    expect run_command("odd demo.txt") == refusal("odd: line 3: expected key = value")
    expect run_command("demo.bus odd -t") == refusal("odd: line 3, column 3: expected 0 or 1")
  })
}

test "a refusal's line and column don't count a byte-order mark" with scenarios {
  with_tool(() => {
    write_file("odd", "{mark}01x\n")
    write_file("odd.bus", "{mark}\rsync")
    expect run_command("byte.bus odd --text") == refusal("odd: line 1, column 3: expected 0 or 1")
    expect run_command("odd.bus demo.txt") == refusal("odd.bus: line 2: expected key = value")
  })
}

test "a second byte-order mark is refused, and so is a later one" with scenarios {
  (first, line) = each(("{mark}{mark}", 1), ("\n{mark}", 2))
  with_tool(() => {
    write_file("bus", first + byte_bus.text())
    write_file("odd", first + "01\n")
    expect run_command("bus demo.txt --text") == refusal("bus: line {line}: {unknown_key}")
    expect run_command("byte.bus odd --text")
      == refusal("odd: line {line}, column 1: expected 0 or 1")
  })
}

test "a reader that goes away ends the tool with 141" with scenarios {
  with_tool(() => {
    process = start_command("demo.bus demo.txt")
    process.close_output()
    expect process.wait_for_exit(1m) == 141
  })
}
