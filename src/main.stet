import cli
import ./layout { Count, Layout }

// Describes a simulated swap device.
data Options {
  slots: Count = 262_144,     // slots on the device
  cluster_size: Count = 256,  // slots in a cluster
  stripes: Count = 32,        // separately locked parts of the shared pool
}

Options is cli.Cli

fn main() -> u8 {
  options = cli.read<Options>("swapsim") catch e { return cli.report(e) }
  layout = Layout {
    slots: options.slots,
    cluster_size: options.cluster_size,
    stripes: options.stripes,
  }

  Console.print("{layout.slots} slots in {layout.cluster_count()} clusters")
  0
}
