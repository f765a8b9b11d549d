// The command line. This is the only module that reads files or prints.
import cli
import ./hash { Algorithm }

// Turns the 32-bit hashes of asset names back into likely names.
type Command =
  | hash(names: Names, HashOptions)  // print the hash of each name

type Names = List<Text> where it.size > 0

data HashOptions {
  algorithm: Algorithm = :fnv1a,  // the studio's hash
}

Command is cli.Cli
HashOptions is cli.Cli { algorithm as "--hash" }

fn main() -> u8 {
  command = cli.read<Command>("assetfind") catch e { return cli.report(e) }
  match command {
    :hash(names, options) => for name in names {
      Console.print("{options.algorithm.hash(name).hex(8)}  {name}")
    }
  }

  0
}
