// Parses a line into a request.
import ./book { Place }
import ./colors { Color }
import ./line { PanelCount, RunSeconds, Speed }
import ./order { DueTime, OrderCount, OrderName, Terms }
import ./oven { Temperature }

pub type Request = change(Command) | read(Query) | trial | live

pub type Command =
  | load(PanelCount, Color)
  | speed(Speed)
  | heat(Temperature)
  | stop
  | start
  | run(RunSeconds)
  | finish
  | order(Terms)
  | move(OrderName, Place)
  | resize(OrderName, OrderCount)
  | cancel(OrderName)
  | purge

pub type Query = colors | status | chain | orders | panel(PanelNumber) | results(first: PanelNumber)
pub type PanelNumber = Int where it >= 1

pub type ParseError = unknown_command | bad_arguments(usage: Text)

pub fn parse(line: [u8]) -> Request fails ParseError {
  text = line.utf8_lossy().lower_ascii()
  words = text.words().list()
  verb = Verb.from_name(words.first() else "") else fail ParseError.unknown_command
  parse_arguments(verb, words[1..]) else fail ParseError.bad_arguments(verb.usage)
}

table Verb | usage: Str {
  load     | "LOAD <1-20000> <color>"
  speed    | "SPEED <1-10>"
  heat     | "HEAT <20-220>"
  stop     | "STOP"
  start    | "START"
  run      | "RUN <1-86400>"
  finish   | "FINISH"
  order    | "ORDER <name> <1-20000> <color> <0-1000000000>"
  move     | "MOVE <name> <1-250>"
  resize   | "RESIZE <name> <1-20000>"
  cancel   | "CANCEL <name>"
  purge    | "PURGE"
  trial    | "TRIAL"
  live     | "LIVE"
  status   | "STATUS"
  chain    | "CHAIN"
  orders   | "ORDERS"
  panel    | "PANEL <number>"
  results  | "RESULTS <first number>"
  colors   | "COLORS"
}

fn parse_arguments(verb: Verb, arguments: [Str]) -> Request? {
  match (verb, arguments) {
    (:load, [count, color]) =>
      :change(:load(try PanelCount.of(try number(count)), try Color.from_name(color)))
    (:speed, [speed]) => :change(:speed(try Speed.of(try number(speed))))
    (:heat, [target]) => :change(:heat(try Temperature.of(try number(target))))
    (:stop, []) => :change(:stop)
    (:start, []) => :change(:start)
    (:run, [seconds]) => :change(:run(try RunSeconds.of(try number(seconds))))
    (:finish, []) => :change(:finish)
    (:order, [name, count, color, due]) => :change(:order(Terms {
      name: Frozen.of(try OrderName.of(name)),
      count: try OrderCount.of(try number(count)),
      color: try Color.from_name(color),
      due: try DueTime.of(try number(due)),
    }))
    (:move, [name, place]) =>
      :change(:move(try OrderName.of(name), try Place.of(try number(place))))
    (:resize, [name, count]) =>
      :change(:resize(try OrderName.of(name), try OrderCount.of(try number(count))))
    (:cancel, [name]) => :change(:cancel(try OrderName.of(name)))
    (:purge, []) => :change(:purge)
    (:trial, []) => :trial
    (:live, []) => :live
    (:status, []) => :read(:status)
    (:chain, []) => :read(:chain)
    (:orders, []) => :read(:orders)
    (:panel, [panel]) => :read(:panel(try PanelNumber.of(try number(panel))))
    (:results, [first]) => :read(:results(try PanelNumber.of(try number(first))))
    (:colors, []) => :read(:colors)
    else => none
  }
}

fn number(word: Str) -> Int? { Int.of(try word.parse_digits(10)) }
