// Descriptions for the tests that run the command. These records repeat the program's own, so that
// a test notices if a field's name or default changes. A field that's none is left out of the file.
import json { Json }
import server/scenarios

pub data Level is Json { name: Text, count: Int, transfer_ns: Int }
pub data Region is Json { lines: Int, touched: Int }
pub data Access is Json { read: Int? = none, write: Int? = none }

pub data Kind is Json {
  name: Text,
  cores: List<Int>,
  hold_ns: Int? = none,
  think_ns: Int? = none,
  patience_ns: Int? = none,
  wait_ns: Int? = none,
  data: List<Access>? = none,
}

// Unless a test says otherwise, threads never pause, and hold the lock for 100 ns.
pub data Workload is Json {
  turns: Int,
  hold_ns: Int = 100,
  think_ns: Int = 0,
  patience_ns: Int? = none,
  data: List<Region>,
  cores: List<Int>? = none,
  kinds: List<Kind>? = none,
  seed: Int? = none,
}

pub fn Workload.kind(self, name: Str) -> edit Kind {
  edit kinds = @kinds else panic("the workload lists kinds")
  kinds.first_where(kind => kind.name == name) else panic("it has the kind")
}

pub data Sample is Json { machine: List<Level>, workload: Workload }

// Writes the description to d.json.
pub fn describe(machine: [Level], workload: Workload) {
  scenarios.write_file("d.json", json.encode(Sample { machine, workload }))
}

// Two sockets of `width` cores.
pub fn sockets(width: Int, socket_ns: Int = 100, core_ns: Int = 10) -> List<Level> {
  [
    Level { name: "socket", count: 2, transfer_ns: socket_ns },
    Level { name: "core", count: width, transfer_ns: core_ns },
  ]
}

// A machine with no groups.
pub fn flat(count: Int) -> List<Level> { [Level { name: "core", count, transfer_ns: 10 }] }

// A region that each turn writes all of.
pub fn all_of(lines: Int) -> Region { Region { lines, touched: lines } }

pub const three_of_eight = Region { lines: 8, touched: 3 }

// On `sockets(1)` the two threads alternate, and every turn but the first moves three lines.
pub const duet = Workload { turns: 5, hold_ns: 50, data: [all_of(3)] }

pub const six_turns = Workload { turns: 6, data: [all_of(1)] }

// The files in examples/.
pub const small_file: [u8] = embed "../../examples/small.json"
const two_sockets_file: [u8] = embed "../../examples/two-sockets.json"
const kinds_file: [u8] = embed "../../examples/kinds.json"

pub const small = sample_of(small_file)
pub const two_sockets = sample_of(two_sockets_file)
pub const with_kinds = sample_of(kinds_file)

// For `small.machine`. Its cores are uneven among the groups, and aren't listed in order.
pub const scattered = Workload { ..small.workload, turns: 60, cores: [9, 0, 1, 2, 3, 6] }

fn sample_of(file: [u8]) -> Sample {
  json.decode_strict<Sample>(file) catch _ { panic("each example is valid") }
}
