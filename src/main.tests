// Runs the real main on a simulated machine. The demo is tested here, and each other subject has a
// file in command/.
import server/scenarios { CommandResult, run_command, write_file }
import ./command/helpers { byte_bus }

pub const demo_bus_file: [u8] = embed "../examples/demo.bus"
pub const demo_capture: [u8] = embed "../examples/demo.txt"

// The machine starts with the files demo.bus, demo.txt and byte.bus.
pub fn with_tool(scene: fn()) {
  scenarios.run(main, autostart: false, () => {
    write_file("demo.bus", demo_bus_file)
    write_file("demo.txt", demo_capture)
    write_file("byte.bus", byte_bus.text())
    scene()
  })
}

pub const demo_listing = """
  offset    bits  what
       0      13  gap
      13      77  frame       sync errors 0, address 0x12, length 2, payload 4869
      90      85  frame       sync errors 2, address 0x13, length 3, payload 616263
     175      77  gap
     175       -  false sync  sync errors 0, check field is 0x77d1 but should be 0x7137
     252      61  frame       sync errors 0, address 0x7f, length 0
     313      76  gap
     313       -  false sync  sync errors 0, check field is 0x62bc but should be 0x819c
     389      77  frame       sync errors 0, address 0x16, length 2, payload 6f6b
     466      53  gap
     466       -  false sync  sync errors 0, length 3 runs past the end of the capture
  4 frames, 4 gaps, 3 false syncs; unexplained bits: 219 of 519

  """

test "the demo, with errors allowed and without" with scenarios {
  with_tool(() => {
    expect run_command("demo.bus demo.txt --text --errors 2")
      == CommandResult { stdout: demo_listing }
    expect run_command("demo.bus demo.txt -t").stdout.contains("\n    90     162  gap\n")
  })
}

test "the demo's repairs" with scenarios {
  expected = """
    offset    bits  what
         0      13  gap
        13      77  frame       sync errors 0, address 0x12, length 2, payload 4869
        90      85  frame       sync errors 2, address 0x13, length 3, payload 616263
       175      77  gap
       175       -  false sync  sync errors 0, check field is 0x77d1 but should be 0x7137
       175      77  repair      sync errors 0, bit 222 flipped: address 0x14, length 2, payload 6e6f
       252      61  frame       sync errors 0, address 0x7f, length 0
       313      76  gap
       313       -  false sync  sync errors 0, check field is 0x62bc but should be 0x819c
       313      76  repair      sync errors 0, a 0 dropped before bit 363: address 0x15, length 2, payload 7879
       389      77  frame       sync errors 0, address 0x16, length 2, payload 6f6b
       466      53  gap
       466       -  false sync  sync errors 0, length 3 runs past the end of the capture
    4 frames, 4 gaps, 3 false syncs; unexplained bits: 219 of 519
    repairs: 1 flipped, 1 dropped, 0 ambiguous; bits still unexplained: 66

    """

  with_tool(() => {
    expect run_command("demo.bus demo.txt --text --errors 2 {each("--repair", "-r")}")
      == CommandResult { stdout: expected }
  })
}

const readme: [u8] = embed "../README.md"

test "README.md's examples run as shown" with scenarios {
  page = readme.utf8_lossy()
  commands = page.lines().filter_map(line => line.strip_prefix("    tmp/resync "))
  expect commands.size == 3 and readme.contains(demo_bus_file)
  with_tool(() => {
    for command in commands {
      listing = run_command(command.replace("examples/", "")).stdout
      expect page.contains("{command}\n\n```text\n{listing}```\n")
    }
  })
}
