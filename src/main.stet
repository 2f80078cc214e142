// cellcount PICTURE... --out FOLDER
//
// Checks the command line, runs the batch and prints any pooled line. Only this module may use
// files, which it does in reading.stet and saving.stet.
part batch, reading, saving

import cli
import cores
import io
import system
import tasks
import unicode
import ./agenda { Agenda, Job }
import ./canvas { Canvas }
import ./counting { Answers, Setback, count }
import ./file_names { Answer, answer_path, stem_of }
import ./netpbm
import ./options { Options }
import ./picture { Picture }
import ./png
import ./pool { Pool }
import ./verdicts { Verdict }

const picture_refused: u8 = 1
const verdicts_refused: u8 = 2
const output_lost: u8 = 3

fn print_pooled(options: Options) {
  // It prints just the pool's line, for the same sample as each picture's figure.
  claim before Printed.line(asked) { asked == options.sample() }
  claim before Console.print(text) { last Printed.line returned latest and latest == text }
  claim Console.print.calls.size == Int(not Printed.line returned none)

  sample = options.sample() else panic("--pool needs --depth")
  if Printed.line(sample) is some(line) { Console.print(line) }
}

// Only `save` writes, and not until the check for clashing names has passed. Nothing is counted or
// written until any verdicts have been read.
claim never uses files except [files.read, save]
claim before save { find_clash returned none }
claim before save { read_verdicts returned _ }
claim before count { read_verdicts returned _ }

// Only `save` adds to the pool.
claim never uses Printed.add except [save]

fn main() -> u8 {
  // There's at most one pooled line, only with --pool, and once every picture has been delivered.
  claim before print_pooled(asked) {
    asked.pool and Agenda.highest_code returned _ and print_pooled never called
  }

  options = cli.read<Options>("cellcount") catch e { return cli.report(e) }
  given = read_verdicts(options) catch e { return io.report(verdicts_refused, "cellcount: {e}") }
  clash = find_clash(options) catch e { return io.report(output_lost, "cellcount: {e}") }
  if clash is some(message) {
    return cli.report(cli.invalid("cellcount", system.unquoted_line(message)))
  }

  (size, core_count) = (options.pictures.size, min(cores.count(), cores.most_threads))
  with Batch = Agenda<Picture, Outcome>(size, core_count), Printed = Pool() {
    cores.each(min(size, core_count), core => work(options, core, given)) catch e {
      return io.report(output_lost, "cellcount: {e}")
    }

    // This comes first, as it checks that every picture has been delivered.
    exit_code = Batch.highest_code()
    if options.pool { print_pooled(options) }
    exit_code
  }
}
