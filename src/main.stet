import cli
import io
import ./fraction { Fraction }
import ./genetics
import ./mates
import ./name { Name }
import ./pedigree { Plant }
import ./records { Records }
import ./relatedness
import ./selection { Selection }

// Computes kinship and inbreeding from a plant pedigree, as exact fractions.
//
// FILE is CSV, or - for standard input. Each row is one of these, with ? for an unknown parent:
//   NAME,founder
//   NAME,pure
//   NAME,cross,PARENT,PARENT
//   NAME,backcross,PLANT,RECURRENT,COUNT
//   NAME,selfing,PARENT,,COUNT
//   NAME,doubled,PARENT
//   NAME,clone,SOURCE
//
// A pure line and a doubled haploid are fully inbred. COUNT is the number of generations, from 1 to
// 100, and may be left out for 1.
type Command =
  | kinship(file: cli.FileOrDash, plant: Name, other: Name)  // print the kinship of two plants
  // print the inbreeding of these plants, or of all
  | inbreeding(file: cli.FileOrDash, plants: List<Name>)
  // print the --top N least related of these, or of all
  | mates(file: cli.FileOrDash, plant: Name, candidates: List<Name>, MatesOptions)

data MatesOptions {
  top: Top = 10,  // how many to print, lowest kinship first
}

type Top = Int where 1 <= it <= 1_000_000

Command is cli.Cli
MatesOptions is cli.Cli { top as "--top N" }

// Each case holds the message for the user.
type Failure = rejected(Text) | unreadable(Text)

fn label(file: cli.FileOrDash) -> Str {
  if file.file() is none { "standard input" } else { file.text() }
}

// A command line that names no plants asks about all of them.
fn named_or_all(names: [Name]) -> Selection<Name> {
  if names.is_empty() { :every_plant } else { :only(names) }
}

fn load(file: cli.FileOrDash, focus: Selection<Name>) -> Records {
  claim succeeds == (records.parse returned _)
  claim if succeeds {
    any io.Reader.read_all(_, _) returned bytes {
      any records.parse(text, _) returned listed {
        text.bytes == bytes and identical(listed, result)
      }
    }
  }

  bytes = io.reader_or_stdin(file.path()).read_all() catch e {
    fail Failure.unreadable(e.unquoted())
  }

  text = bytes.utf8() else fail Failure.rejected("{label(file)}: the text isn't UTF-8")
  records.parse(text, focus) catch mistake {
    fail Failure.rejected("{label(file)}:{mistake.line}: {mistake.message}")
  }
}

fn find(listed: Records, name: Name) -> Plant {
  listed.plants.get(name) else fail Failure.rejected("no plant is named \"{name}\"")
}

fn print_kinship(listed: Records, plant: Name, other: Name) {
  claim succeeds == (listed.plants.has(plant) and listed.plants.has(other))
  claim never uses Stdout except [Console.print]
  claim if succeeds { Console.print.calls.size == 1 }
  claim before Console.print(line) {
    any value: Fraction {
      value.value()
          .equals(genetics.kinship(listed.tree, listed.plants[plant], listed.plants[other]))
        and line == value.text()
    }
  }

  kinship = relatedness.kinship(listed.tree, find(listed, plant), find(listed, other))
  Console.print(kinship.text())
}

fn print_inbreeding(listed: Records, names: [Name]) {
  claim succeeds == names.all(name => listed.plants.has(name))
  claim never uses Stdout except [Console.print]
  claim if succeeds { Console.print.calls.size == names.size }
  claim before Console.print(line) {
    plant = listed.plants[names[Console.print.calls.size]]
    any value: Fraction {
      value.value().equals(genetics.inbreeding(listed.tree, plant))
        and line == "{listed.spellings[plant]}\t{value.text()}"
    }
  }

  plants = names.map(name => find(listed, name))
  prove every at, name in names { listed.plants.get(name) == plants[at] }
  for at, inbreeding in relatedness.inbreeding(listed.tree, plants) {
    invariant Console.print.calls.size == at

    Console.print("{listed.spellings[plants[at]]}\t{inbreeding.text()}")
  }
}

fn print_mates(listed: Records, plant: Name, candidates: [Name], top: Top, method: mates.Method) {
  claim succeeds == (listed.plants.has(plant) and candidates.all(name => listed.plants.has(name)))
  claim never uses Stdout except [Console.print]
  claim if succeeds {
    Console.print.calls.size == mates.least_related(listed, plant, candidates, top, method).size
  }

  claim before Console.print(line) {
    mate = mates.least_related(listed, plant, candidates, top, method)[Console.print.calls.size]
    line == "{listed.spellings[listed.plants[mate.name]]}\t{mate.kinship.text()}"
  }

  _ = find(listed, plant)
  for name in candidates { _ = find(listed, name) }
  for at, mate in mates.least_related(listed, plant, candidates, top, method) {
    invariant Console.print.calls.size == at

    Console.print("{listed.spellings[listed.plants[mate.name]]}\t{mate.kinship.text()}")
  }
}

fn run(command: Command) {
  // A mistake never comes with a number.
  claim if fails { Console.print never called }

  // One question is answered, and nothing else is printed.
  claim never uses Stdout except [print_kinship, print_inbreeding, print_mates]
  claim if succeeds {
    print_kinship returned _ or print_inbreeding returned _ or print_mates returned _
  }

  claim print_kinship.calls.size + print_inbreeding.calls.size + print_mates.calls.size <= 1

  // It's the question that was asked, about the file that was named.
  claim before load(file, _) {
    match command {
      :kinship(named, _, _) | :inbreeding(named, _) | :mates(named, _, _, _) =>
        identical(file, named)
    }
  }

  claim before print_kinship(listed, first, second) {
    command is :kinship(_, plant, other)
      and first == plant
      and second == other
      and last load returned loaded
      and identical(listed, loaded)
  }

  claim before print_inbreeding(listed, names) {
    command is :inbreeding(_, plants)
      and names == (if plants.is_empty() { listed.plants.keys() } else { plants })
      and last load returned loaded
      and identical(listed, loaded)
  }

  claim before print_mates(listed, asked, names, top, _) {
    command is :mates(_, plant, candidates, options)
      and asked == plant
      and names == (if candidates.is_empty() { listed.plants.keys() } else { candidates })
      and top == options.top
      and last load returned loaded
      and identical(listed, loaded)
  }

  match command {
    :kinship(file, plant, other) => print_kinship(load(file, :only([plant, other])), plant, other)
    :inbreeding(file, plants) => {
      selected = named_or_all(plants)
      listed = load(file, selected)
      print_inbreeding(listed, listed.names_of(selected))
    }
    :mates(file, plant, candidates, options) => {
      selected = named_or_all(candidates)
      strategy = mates.choose_strategy(plant, selected)
      listed = load(file, :only(strategy.traced))
      print_mates(listed, plant, listed.names_of(selected), options.top, strategy.method)
    }
  }
}

fn main() -> u8 {
  // Apart from the help, only one run prints, and the exit code says whether it was refused.
  claim never uses Stdout except [cli.read, cli.report, run]
  claim run.calls.size <= 1
  claim if run called { (result == 0) == (run returned _) }

  command = cli.read<Command>("pedigree") catch e { return cli.report(e) }
  run(command) catch failure {
    (code, message): (u8, Text) = match failure {
      :rejected(message) => (1, message)
      :unreadable(message) => (2, message)
    }

    io.print_error("pedigree: {message}")
    return code
  }

  0
}
