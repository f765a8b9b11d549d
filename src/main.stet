// The command line. This is the only module that reads files or prints.
import cli
import cores
import io
import system
import ./budget { Steps, default_steps }
import ./catalog { Catalog, numbered_list_prefix }
import ./census
import ./findings { Findings, Origin }
import ./hash { Algorithm }
import ./input { Printable }
import ./learn
import ./output
import ./search { Known, Limits }
import ./state_table { StateTable }
import ./summary { Summary }
import ./tally { Depth, Survey, Targets }

// Turns the 32-bit hashes of asset names back into likely names.
type Command =
  | find(hashes: List<Text>, FindOptions)  // list the likely names for each hash
  | patterns(PatternsOptions)              // list the learned patterns, and the lists that they use
  | hash(names: Names, HashOptions)        // print the hash of each name

data FindOptions {
  names: List<cli.File>,          // the known names, one on each line
  words: List<cli.File>,          // more words to try, one on each line
  reports: List<cli.FileOrDash>,  // look for the hashes in this error report
  patterns: List<Printable>,      // search this pattern, and not the learned ones
  algorithm: Algorithm = :fnv1a,  // the studio's hash
  top: Top = 3,                   // how many candidates to list for each hash
  budget: Steps = default_steps,  // the most work to do, in steps of no fixed time
  table_mib: TableMib = 16,       // the most memory for the tables where the halves meet
  verbose: Bool,                  // list every pattern that the search came to
  brief: Bool,                    // print one line for each hash: hash, verdict, name and pattern
}
  where names.size > 0 or patterns.size > 0, "give --names or --pattern",
    not (brief and verbose), "give --brief or --verbose, but not both"

data PatternsOptions {
  names: Files,           // the known names, one on each line
  words: List<cli.File>,  // more words to try, one on each line
}

data HashOptions {
  algorithm: Algorithm = :fnv1a,  // the studio's hash
}

type Files = List<cli.File> where it.size > 0
type Names = List<Printable> where it.size > 0
type Top = Int where it >= 1
type TableMib = Int where 1 <= it <= 65_535  // A position in the table is a u32.

Command is cli.Cli

FindOptions is cli.Cli {
  names as "-n --names",
  reports as "-r --report",
  patterns as "-p --pattern PATTERN",
  algorithm as "--hash",
  budget as "--budget STEPS",
  verbose as "-v --verbose"
}

PatternsOptions is cli.Cli { names as "-n --names" }
HashOptions is cli.Cli { algorithm as "--hash" }

type BadInput { message: Text }

fn main() -> u8 {
  command = cli.read<Command>("assetfind") catch e { return cli.report(e) }
  run(command) catch e {
    match e {
      BadInput(bad) => io.report(2, "assetfind: {system.unquoted_line(bad.message)}")
      io.Error(error) => io.report(2, "assetfind: {error}")
    }
  }
}

fn run(command: Command) -> u8 {
  match command {
    :find(hashes, options) => return find(hashes, options)
    :patterns(options) => list_patterns(options)
    :hash(names, options) => for name in names {
      Console.print("{options.algorithm.hash(name).hex(8)}  {name}")
    }
  }

  0
}

// Returns 1 if a hash was left with no candidate.
fn find(hashes: [Text], options: FindOptions) -> u8 {
  claim before search.search(algorithm, _, asked, limits, _, origin) {
    algorithm == options.algorithm
      and (last read_targets returned targets_read and asked == targets_read)
      and (origin is :learned) == options.patterns.is_empty()
      and limits.candidates == options.top
      and limits.steps == options.budget
      and limits.patience == default_steps
      and limits.table_entries * state_table.bytes_per_entry == options.table_mib * 1024 * 1024
  }

  targets = read_targets(hashes, options.reports)
  var (catalog, known) = read_and_learn(targets, options)
  origin: Origin = if options.patterns.is_empty() { :learned } else { :given }
  if origin is :given { use_given_patterns(edit catalog, options.patterns) }

  findings = search.search(options.algorithm, catalog, targets, limits_for(options), known, origin)
  if options.brief { print_brief(findings) } else { print_lists(findings, options.verbose) }
  if findings.shortlists.any(shortlist => shortlist.size() == 0) { 1 } else { 0 }
}

// One pass over the known names serves both to learn from them and to find the targets among them.
// Its table of the targets is gone before the search makes its own.
fn read_and_learn(targets: [u32], options: FindOptions) -> (Catalog, Known) {
  survey = Survey {
    depth: depth_for(options.patterns),
    targets: Targets { algorithm: options.algorithm, hashes: StateTable.new(targets) },
  }

  summaries = read_known_names(options.names, survey)
  known = Known {
    line_count: summaries.sum(summary => summary.name_count),
    matches: summaries.flat_map(summary => summary.matches),
  }

  (learn.catalog_from(summaries, survey.depth, read_words(options.words)), known)
}

// A pattern of the user's replaces the learned ones, so the names are only studied as far as the
// lists that it may refer to. Those such as @words need just the names' words. But the numbered
// ones, such as @list7, are made along with the learned patterns.
fn depth_for(patterns: [Text]) -> Depth {
  if patterns.is_empty() or patterns.any(text => text.contains(numbered_list_prefix)) {
    return :groups
  }

  if patterns.any(text => text.contains("@")) { :words } else { :hashes }
}

fn limits_for(options: FindOptions) -> Limits {
  Limits {
    steps: options.budget,
    table_entries: (options.table_mib << 20) / state_table.bytes_per_entry,
    candidates: options.top,
    core_count: cores.count(),
  }
}

fn print_lists(findings: Findings, is_verbose: Bool) {
  io.with_stdout(add => add(output.findings_text(findings, is_verbose)))
}

// The lines have no room to mark a pattern as unfinished, so the summary says that on standard
// error. It comes first, since the program ends if its reader stops early.
fn print_brief(findings: Findings) {
  claim before output.brief_text(_) {
    findings.unfinished_count == 0
      or any io.print_error(text) returned _ { output.is_marked(text.bytes) }
  }

  if findings.unfinished_count > 0 { warn(output.summary_text(findings, is_verbose: false)) }

  io.with_stdout(add => add(output.brief_text(findings)))
}

// A warning may have several lines, so a file's name in it has to be escaped first.
fn warn(message: Str) { io.print_error("assetfind: {message}") }

fn list_patterns(options: PatternsOptions) {
  summaries = read_known_names(options.names, Survey { depth: :groups })
  var catalog = learn.catalog_from(summaries, :groups, read_words(options.words))
  catalog.rank()
  io.with_stdout(add => add(output.patterns_text(catalog)))
}

// Each file's parts follow the last one's, as if they were all parts of one file.
fn read_known_names(files: [cli.File], survey: Survey) -> List<Summary> {
  files.flat_map(file => {
    census.of_file(file.path(), survey) catch input.BadLine(line) { fail bad_line(file, line) }
  })
}

fn read_words(files: [cli.File]) -> List<Text> {
  files.flat_map(file => {
    input.parse_names(io.read(file.path())) catch input.BadLine(line) { fail bad_line(file, line) }
  })
}

fn bad_line(file: cli.File, line: input.BadLine) -> BadInput {
  BadInput { message: "{file}, line {line.number}: {line.problem.message()}" }
}

fn read_targets(hashes: [Text], reports: [cli.FileOrDash]) -> List<u32> {
  named = hashes.map(word => {
    input.parse_hash(word) else fail BadInput { message: "{word} isn't a hash of 8 hex digits" }
  })

  var targets = Set.of(named)
  for report in reports { read_report(report, edit targets) }

  if targets.is_empty() { fail BadInput { message: "there's no hash to look for" } }
  targets.keys()
}

fn read_report(report: cli.FileOrDash, edit targets: Set<u32>) {
  var is_first = true, has_hash = false
  io.reader_or_stdin(report.path()).each_line(line => {
    if is_first and input.has_wide_mark(line) {
      fail BadInput { message: "{report}: a report must be UTF-8, and not UTF-16 or UTF-32" }
    }

    is_first = false
    hashes = input.hashes_in(line)
    has_hash = has_hash or not hashes.is_empty()
    targets.extend(hashes)
  })

  if not has_hash {
    warn("{system.unquoted_line("{report}")}: no hash was found in this report")
  }
}

fn use_given_patterns(edit catalog: Catalog, texts: [Text]) {
  catalog.replace_patterns([], [])
  var notation = copy catalog.notation
  for text in texts {
    pattern = catalog.parse(text, edit notation) catch e {
      fail BadInput { message: "in {text}, {e.message()}" }
    }

    catalog.add_pattern(pattern)
  }
}
