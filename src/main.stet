// choices encode SCHOOLS [--family REFERENCE] [RANK...]
// choices decode SCHOOLS [--family REFERENCE] CODE
// choices encode-all SCHOOLS SHEET [--bound]
// choices decode-all SCHOOLS SHEET [--bound]
must only panic explicitly

import cli
import io
import system
import ./clerk
import ./codec
import ./encodable { EncodableSchools }
import ./intake { Report }
import ./messages
import ./ranking { Preference }
import ./reference { Reference }
import ./schools { ListError, SchoolList, Schools }
import ./sheet { Row }

// Turns a family's ranked school choices into a short code, and back.
//
// SCHOOLS is a file with one school's name on each line. Give the ranks best first, each in quotes,
// with = between tied schools. With no ranks, they're read from standard input, one on each line.
//
//   choices encode schools.txt "Oak Hill" "Riverside = Elm Park"
//
// SHEET is a CSV file with a heading that begins with "reference", and then a row for each family.
type Command =
  | encode(schools: cli.File, rank: List<Text>, Binding)  // print the code for a ranking
  | decode(schools: cli.File, code: Words, Binding)  // print the ranking that a code stands for
  | encode_all(schools: cli.File, sheet: cli.File, SheetBinding)  // print every family's code
  | decode_all(schools: cli.File, sheet: cli.File, SheetBinding)  // print every family's ranking

// A reference may begin with a hyphen.
data Binding {
  family: cli.AnyText?,  // the reference of the family that the code is bound to
}

data SheetBinding {
  bound: Bool,  // each code is bound to its row's reference
}

Command is cli.Cli
Binding is cli.Cli { family as "--family REFERENCE" }
SheetBinding is cli.Cli

// A stray space splits a code into several arguments, and is a slip like any other.
type Words = List<cli.AnyText> where it.size > 0

table Trouble   | exit_code: u8 | prefix: Str {
  refused       | 1             | "ranking refused"
  rejected      | 1             | "code rejected"
  row_problems  | 1             | "problems were found"
  bad_reference | 2             | "can't use the reference"
  bad_list      | 2             | "can't use the list of schools"
  bad_input     | 2             | "can't read the ranking"
  bad_sheet     | 2             | "can't use the sheet"
  lost_output   | 3             | "the output is incomplete"
}

type Failure { trouble: Trouble, reason: Text }

fn stop(trouble: Trouble, reason: Str) -> never { fail Failure { trouble, reason } }

fn main() -> u8 {
  // The command that was given is run once, and only help is printed beside its output.
  claim after cli.read<Command> returned given { run(given) called }
  claim run.calls.size <= 1
  claim never uses Stdout except [run, cli.read, cli.report]

  // A script can't take a failure for a success.
  claim if run called { (result == 0) == (run returned _) }

  // Only `reject_repeats` refuses a second --family. Without it the last one would count, and two
  // families' choices would become one ranking. It still lets --bound be repeated.
  command = cli.read<Command>("choices", reject_repeats: true) catch e { return cli.report(e) }
  run(command) catch failure {
    message = "choices: {failure.trouble.prefix}: {failure.reason}"
    return io.report(failure.trouble.exit_code, system.unquoted_line(message))
  }

  0
}

fn run(command: Command) {
  // Only the command that was given is run, and its output and its outcome are passed on unchanged.
  claim match command {
    :encode(file, ranks, binding) => encode(file, ranks, binding) called
    :decode(file, words, binding) => decode(file, words, binding) called
    :encode_all(file, sheet_file, binding) => encode_all(file, sheet_file, binding) called
    :decode_all(file, sheet_file, binding) => decode_all(file, sheet_file, binding) called
  }

  claim encode.calls.size + decode.calls.size + encode_all.calls.size + decode_all.calls.size <= 1
  claim never uses Stdout except [encode, decode, encode_all, decode_all]
  claim if succeeds {
    encode returned _ or decode returned _ or encode_all returned _ or decode_all returned _
  }

  claim if fails failure {
    encode failed (failure)
      or decode failed (failure)
      or encode_all failed (failure)
      or decode_all failed (failure)
  }

  match command {
    :encode(file, ranks, binding) => encode(file, ranks, binding)
    :decode(file, words, binding) => decode(file, words, binding)
    :encode_all(file, sheet_file, binding) => encode_all(file, sheet_file, binding)
    :decode_all(file, sheet_file, binding) => decode_all(file, sheet_file, binding)
  }
}

fn encode(file: cli.File, ranks: [Text], binding: Binding) {
  // It prints just the code for what was read, and no school on the command line is left out of
  // that by being taken for the reference.
  claim if succeeds {
    any read_list<EncodableSchools>(named) returned encodable {
      any read_ranking(written) returned given {
        named.path() == file.path()
          and written == ranks
          and not (ranks.size > 0 and names_school(binding, encodable))
          and read_family(binding) returns family
          and codec.encode(given, encodable, family) returns text
          and io.printed() == text.bytes + "\n"
      }
    }
  }

  claim if fails failure and failure.trouble is not :lost_output { io.printed() == "" }

  // A good ranking is never turned away: each trouble has its cause.
  claim if fails failure {
    match failure.trouble {
      :refused => read_ranking(ranks) failed _
        or any read_list<EncodableSchools>(named) returned encodable {
          any read_ranking(written) returned given {
            named.path() == file.path()
              and written == ranks
              and read_family(binding) returns family
              and codec.encode(given, encodable, family) fails _
          }
        }
      :bad_reference => is_malformed(binding)
        or any read_list<EncodableSchools>(named) returned encodable {
          named.path() == file.path() and ranks.size > 0 and names_school(binding, encodable)
        }
      :bad_list => read_list<EncodableSchools> failed _
      :bad_input => read_ranking(ranks) failed _
      :lost_output => io.write_stdout failed _
      :rejected | :row_problems | :bad_sheet => false
    }
  }

  family = read_family(binding)
  encodable = read_list<EncodableSchools>(file)
  if not ranks.is_empty() { refuse_school_as_reference(binding, encodable) }
  text = clerk.encode(encodable, read_ranking(ranks), family) catch clerk.Problem(e) {
    stop(:refused, e.reason)
  }

  print(text + "\n")
}

fn decode(file: cli.File, words: [cli.AnyText], binding: Binding) {
  // It prints just the ranking for the code that was typed.
  claim if succeeds {
    any read_list<Schools>(named) returned list {
      named.path() == file.path()
        and read_family(binding) returns family
        and codec.decode(as_typed(words), list, family) returns back
        and io.printed() == ranking.format(back)
    }
  }

  claim if fails failure and failure.trouble is not :lost_output { io.printed() == "" }

  // A good code is never turned away: each trouble has its cause.
  claim if fails failure {
    match failure.trouble {
      :rejected => any read_list<Schools>(named) returned list {
        named.path() == file.path()
          and read_family(binding) returns family
          and codec.decode(as_typed(words), list, family) fails _
      }
      :bad_reference => is_malformed(binding)
      :bad_list => read_list<Schools> failed _
      :lost_output => io.write_stdout failed _
      :refused | :bad_input | :row_problems | :bad_sheet => false
    }
  }

  family = read_family(binding)
  back = clerk.decode(read_list<Schools>(file), as_typed(words), family) catch clerk.Problem(e) {
    stop(:rejected, e.reason)
  }

  print(ranking.format(back))
}

fn encode_all(file: cli.File, sheet_file: cli.File, binding: SheetBinding) {
  // It prints the whole report for what was read, even if some rows have problems.
  claim if succeeds or (fails failure and failure.trouble == :row_problems) {
    any read_list<EncodableSchools>(named) returned encodable {
      any read_sheet(named_sheet) returned rows {
        report = intake.encode_all(encodable, rows, binding.bound)
        named.path() == file.path()
          and named_sheet.path() == sheet_file.path()
          and io.printed() == sheet.format(report.heading, report.rows)
          and succeeds == (report.problem_count == 0)
      }
    }
  }

  // A good sheet is never turned away: each other trouble has its cause.
  claim if fails failure {
    match failure.trouble {
      :row_problems => true
      :bad_list => read_list<EncodableSchools> failed _ and io.printed() == ""
      :bad_sheet => read_sheet failed _ and io.printed() == ""
      :lost_output => io.write_stdout failed _
      :refused | :rejected | :bad_reference | :bad_input => false
    }
  }

  print_report(
    intake.encode_all(read_list<EncodableSchools>(file), read_sheet(sheet_file), binding.bound)
  )
}

fn decode_all(file: cli.File, sheet_file: cli.File, binding: SheetBinding) {
  // It prints the whole report for what was read, even if some rows have problems.
  claim if succeeds or (fails failure and failure.trouble == :row_problems) {
    any read_list<Schools>(named) returned list {
      any read_sheet(named_sheet) returned rows {
        report = intake.decode_all(list, rows, binding.bound)
        named.path() == file.path()
          and named_sheet.path() == sheet_file.path()
          and io.printed() == sheet.format(report.heading, report.rows)
          and succeeds == (report.problem_count == 0)
      }
    }
  }

  // A good sheet is never turned away: each other trouble has its cause.
  claim if fails failure {
    match failure.trouble {
      :row_problems => true
      :bad_list => read_list<Schools> failed _ and io.printed() == ""
      :bad_sheet => read_sheet failed _ and io.printed() == ""
      :lost_output => io.write_stdout failed _
      :refused | :rejected | :bad_reference | :bad_input => false
    }
  }

  print_report(intake.decode_all(read_list<Schools>(file), read_sheet(sheet_file), binding.bound))
}

// Whether `family` is the reference that was given, or none if none was.
spec fn is_family(family: Reference?, binding: Binding) -> Bool {
  written = binding.family else return family is none
  family is not none and family == Reference.parse(written.text())
}

spec fn is_malformed(binding: Binding) -> Bool {
  binding.family is some(written) and Reference.parse(written.text()) is none
}

spec fn names_school(binding: Binding, encodable: EncodableSchools) -> Bool {
  binding.family is some(written) and codec.looks_listed(written.text(), encodable.list)
}

fn read_family(binding: Binding) -> Reference? {
  claim if succeeds { is_family(result, binding) }
  claim if fails failure { failure.trouble == :bad_reference and is_malformed(binding) }

  written = try binding.family
  Reference.parse(written.text()) else stop(:bad_reference, messages.reference_form)
}

// If the reference after --family is left out, the first choice takes its place.
fn refuse_school_as_reference(binding: Binding, encodable: EncodableSchools) {
  claim fails == names_school(binding, encodable)
  claim if fails failure { failure.trouble == :bad_reference }

  if binding.family is some(written) and encodable.find(written.text()) is some(at) {
    stop(:bad_reference, messages.school_as_reference(encodable.list.names[at]))
  }
}

fn read_list<T: SchoolList + Owned>(file: cli.File) -> T {
  claim if succeeds {
    any io.read_text(path, _) returned text {
      path == file.path() and T.parse(text) returns list and identical(list, result)
    }
  }

  claim if fails failure { failure.trouble == :bad_list }
  claim if fails {
    io.read_text failed _
      or any io.read_text(path, _) returned text { path == file.path() and T.parse(text) fails _ }
  }

  text = io.read_text(file.path()) catch e { stop(:bad_list, "{e}") }
  T.parse(text) catch ListError(e) { stop(:bad_list, messages.list_error(e)) }
}

fn as_typed(words: [cli.AnyText]) -> Text {
  // Nothing is tidied up, which could hide a slip.
  claim if words.size == 1 { result == words[0].text() }
  claim if words.size > 1 { result.has(' ') }

  words.map(word => word.text()).join(" ")
}

fn read_typed_ranks() -> Text {
  claim if succeeds {
    any io.read_stdin(_) returned input { input == result.bytes }
  }

  claim if fails failure { failure.trouble == :bad_input }
  claim if fails {
    io.read_stdin failed _ or any io.read_stdin(_) returned input { not is_utf8(input) }
  }

  if Terminal.is_terminal(:input) {
    io.print_error("Type one rank on each line, with = between tied schools. End with Ctrl-D.")
  }

  input = io.read_stdin() catch e { stop(:bad_input, "{e}") }
  input.into_text() else stop(:bad_input, "it isn't UTF-8 text")
}

fn read_ranking(ranks: [Text]) -> List<Preference> {
  claim if succeeds and ranks.size > 0 { ranking.says(ranks, result) }
  claim if succeeds and ranks.size == 0 {
    any read_typed_ranks() returned typed { ranking.says(ranking.ranks_in(typed), result) }
  }

  claim if fails failure and ranks.size > 0 {
    failure.trouble == :refused and not ranking.are_complete(ranks)
  }

  claim if fails failure and ranks.size == 0 {
    (failure.trouble == :bad_input and read_typed_ranks failed _)
      or (failure.trouble == :refused and any read_typed_ranks() returned typed {
        not ranking.are_complete(ranking.ranks_in(typed))
      })
  }

  {
    if ranks.is_empty() { return clerk.parse_lines(read_typed_ranks()) }
    clerk.parse(ranks)
  } catch clerk.Problem(e) {
    stop(:refused, e.reason)
  }
}

fn read_sheet(file: cli.File) -> List<Row> {
  claim if succeeds {
    any io.read_text(path, _) returned text {
      path == file.path() and sheet.parse(text) returns rows and rows == result
    }
  }

  claim if fails failure { failure.trouble == :bad_sheet }
  claim if fails {
    io.read_text failed _ or any io.read_text(path, _) returned text {
      path == file.path() and sheet.parse(text) fails _
    }
  }

  text = io.read_text(file.path()) catch e { stop(:bad_sheet, "{e}") }
  sheet.parse(text) catch e { stop(:bad_sheet, messages.sheet_error(e)) }
}

fn print(output: Str) {
  claim if succeeds { io.printed() == output.bytes }
  claim if fails failure { failure.trouble == :lost_output and io.write_stdout failed _ }

  io.write_stdout(output) catch e { stop(:lost_output, "{e}") }
}

fn print_report(report: Report) {
  print(sheet.format(report.heading, report.rows))
  if report.problem_count > 0 {
    stop(:row_problems, "{report.problem_count} of {report.rows.size} families")
  }
}
