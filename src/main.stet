// Reads the desk's files, and prints the order. This is the only module that uses ports.
import cli
import io
import system
import time
import ./currency { Code, Currency, Rate }
import ./galley { unfed }
import ./input
import ./order
import ./plan
import ./report
import ./sheet { Sheet }
import ./voyage { Pricing, Schedule, max_voyage_days }

type ReserveDays = Int where it >= 0, "can't be negative"

// Works out a ship's provisions order. Exits with 1 if any day can't be supplied.
data Options {
  folder: cli.File,  // has crew, menus, ingredients, stock, catalog and substitutes.csv
  depart: time.Date,  // the first day to feed, when the order is aboard
  arrive: time.Date,  // the day that the ship is due at its next supply port
  reserve_days: ReserveDays,  // how many more days to feed, in case it's late
  cheapest: Bool,  // read the catalog's prices, and order each item's cheapest mix of packs
  currency: Code?,  // also show the costs in this currency, such as USD
  rate: Rate?,  // what one unit of the catalog's currency is worth in that one
}
  where depart <= arrive, "--arrive is before --depart",
    reserve_days < max_voyage_days - (arrive.day_number() - depart.day_number()),
    "a voyage is at most 1,000 days, from --depart through the last reserve day",
    cheapest or (currency is none and rate is none), "--currency and --rate need --cheapest",
    currency is none or rate is not none, "--currency needs --rate",
    rate is none or currency is not none, "--rate needs --currency"

Options is cli.Cli {
  folder as "FOLDER"
  depart as "--depart DATE"
  arrive as "--arrive DATE"
  reserve_days as "--reserve-days N"
  currency as "--currency CODE"
  rate as "--rate RATE"
}

fn Options.schedule(self) -> Schedule? {
  // Whatever a Schedule can't hold was refused with the options.
  claim never panics

  last_day = try @arrive.plus_days(@reserve_days)
  Schedule {
    departure: @depart.day_number(),
    arrival: @arrive.day_number(),
    last_day: last_day.day_number(),
  }
}

fn Options.pricing(self) -> Pricing {
  if @currency is some(code) and @rate is some(rate) { return :converted(Currency { code, rate }) }
  if @cheapest { :priced } else { :unpriced }
}

spec fn days_asked(options: Options) -> Int {
  options.arrive.day_number() - options.depart.day_number() + 1 + options.reserve_days
}

fn read_sheet(folder: Path, wanted: Sheet) -> Text { io.read_text("{folder}/{wanted.file_name}") }

fn read_texts(folder: Path) -> input.Texts {
  input.Texts {
    crew: read_sheet(folder, :crew),
    menus: read_sheet(folder, :menus),
    ingredients: read_sheet(folder, :ingredients),
    stock: read_sheet(folder, :stock),
    catalog: read_sheet(folder, :catalog),
    substitutes: read_sheet(folder, :substitutes),
  }
}

// Prints the message on standard error, with any control characters escaped, and returns the code.
fn report_error(exit_code: u8, message: Str) -> u8 {
  io.report(exit_code, "provisions: {system.unquoted_line(message)}")
}

fn main() -> u8 {
  // Once the options are read, there's a report or else exit code 2, so a mistake can't pass for a
  // voyage that's supplied.
  claim after cli.read(_) returned _ { result == 2 or report.write returned _ }

  // A voyage of more than 1,000 days is refused before any file is read.
  claim never uses files except [read_texts]
  claim before read_texts(_) {
    any cli.read<Options>(_) returned options { days_asked(options) <= 1000 }
  }

  // A voyage that was read gets its report, unless one of several packs is too small.
  claim after input.read_voyage(_, _, _) returned trip {
    report.write(trip, _, _) returned _ or order.choose_packs(trip) failed _
  }

  // The report is of the chosen order, and of the walk with that order aboard.
  claim before report.write(trip, packs, walked) {
    order.choose_packs(trip) returned packs and plan.walk(trip, packs) returned walked
  }

  claim every report.write(_, _, _) returned text { result == 3 or io.printed() == text.bytes }

  // A plan in which anyone goes without never exits with 0.
  claim after report.write(_, _, walked) returned _ {
    result == 3
      or result == if walked.days.any(meals => meals.any(meal => unfed(meal) > 0)) { 1 } else { 0 }
  }

  options = cli.read<Options>("provisions") catch e { return cli.report(e) }
  schedule = options.schedule()
    else return cli.report(cli.invalid("provisions", "--reserve-days runs past the year 9999"))

  texts = read_texts(options.folder.path()) catch e { return report_error(2, e.unquoted()) }
  trip = input.read_voyage(texts, schedule, options.pricing()) catch e {
    return report_error(2, e.describe())
  }

  packs = order.choose_packs(trip) catch e { return report_error(2, e.describe()) }
  walked = plan.walk(trip, packs)
  io.with_stdout(print => print(report.write(trip, packs, walked))) catch e {
    return report_error(3, "the output is incomplete: {e.text()}")
  }

  if walked.short_day_count() > 0 { 1 } else { 0 }
}
