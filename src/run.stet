// What every command starts from: a design, and the captures to hold against it.
import cli
import cores
import ./design { Design }
import ./inputs { Unreadable }
import ./report { complain }
import ./run_folder { RunFolder }

// A core takes up to this many captures at a time, and reads them all into the same memory.
const largest_batch = 64

// `names` has the captures' names, in order.
pub data Run { design: Design, folder: RunFolder, names: List<Text> }

// Reads the specification and then lists the folder, and names whatever is left out of either.
pub fn Run.open(rails: cli.File, folder: cli.File, left_out: [Text]) -> Run fails Unreadable {
  design = inputs.read_design(rails.path(), rails.text(), left_out, complain)
  opened = inputs.open_folder(folder.path())
  names = inputs.list_captures(opened, folder.text(), complain)
  Run { design, folder: opened, names }
}

// A small run has smaller batches, so that it still keeps every core busy.
pub fn Run.batches(self) -> List<[Text]> {
  claim result.flat_map(batch => batch) == @names
  claim result.sum(batch => batch.size) == @names.size

  @names.chunks((@names.size / (4 * cores.count())).clamp(1, largest_batch)).list()
}
