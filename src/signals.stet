// The signals that a race committee makes, from the Racing Rules of Sailing. Each is a change of
// flags and a sound.

// Signals that came closer together than this could sound like one. Only a postponement or a recall
// doesn't wait for it.
pub const min_pause = 10s

// The flag of a preparatory signal, which says what happens to a boat that starts early.
pub table Preparatory | word: Str {
  p                   | "P"
  i                   | "I"
  z                   | "Z"
  u                   | "U"
  black               | "black"
}

pub fn Preparatory.parse(word: Str) -> Preparatory? { Preparatory.from_name(word.lower_ascii()) }

// What a signal tells the sailors. Each Text is a fleet's name.
pub type Meaning =
  | warning(Text)
  | preparatory(Text, Preparatory)
  | one_minute(Text)
  | start(Text)
  | rolling_start(starting: Text, warned: Text)  // One fleet's start is the next one's warning.
  | postponement
  | recall(Text)
  | individual_recall(Text, beside: List<Flag>)  // X goes up, and these flags stay.
  | resumption  // The flag that stopped the countdown comes down, a minute before the warning.

pub data Signal { meaning: Meaning, due: Moment, has_x: Bool = false }

pub type Flag = class(Text) | preparatory(Preparatory) | ap | first_substitute | x
pub type Sound = one | long | two

// All the flags that fly once this signal has been made.
pub fn Signal.flags(self) -> List<Flag> {
  var flags = @other_flags()
  if @has_x { flags.push(:x) }
  flags
}

// The same, apart from X.
pub fn Signal.other_flags(self) -> List<Flag> {
  match @meaning {
    :warning(fleet) | :one_minute(fleet) | :rolling_start(_, fleet) => [:class(fleet)]
    :preparatory(fleet, flag) => [:class(fleet), :preparatory(flag)]
    :start(_) | :resumption => []
    :postponement => [:ap]
    :recall(_) => [:first_substitute]
    :individual_recall(_, beside) => beside
  }
}

pub fn Signal.sound(self) -> Sound {
  match @meaning {
    :warning(_) | :preparatory(_, _) | :start(_) | :rolling_start(_, _) | :resumption => :one
    :individual_recall(_, _) => :one
    :one_minute(_) => :long
    :postponement | :recall(_) => :two
  }
}

// From this time on, the signal is too late to be trusted.
pub fn Signal.deadline(self) -> Moment {
  claim if @meaning is :postponement | :recall(_) | :individual_recall(_, _) {
    result == @due + 5s
  } else {
    result == @due + 1s
  }

  // Nobody sets a watch by these three, and the horn may first have to finish another blast.
  @due + if @meaning is :postponement | :recall(_) | :individual_recall(_, _) { 5s } else { 1s }
}

// What the signals that have been made so far have shown.
pub type LastShown {
  pub readonly other_flags: List<Flag> = [],   // All that fly now, apart from X.
  pub readonly preparatory: Preparatory = :p,  // It's remembered after it has come down.
}

pub fn LastShown.new() -> LastShown { LastShown {} }

pub fn LastShown.record(edit self, made: Signal) {
  @other_flags = made.other_flags()
  if made.meaning is :preparatory(_, flag) { @preparatory = flag }
}
