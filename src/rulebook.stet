// Reads rules.txt, which names the duty currency and says where to round.
//
//     duty in USD
//     round freight shares to 0.01
//     round line duty to 0.01 half-up
import ./fraction { Fraction }
import ./mistake { Mistake }
import ./rounding { Mode, Rounding, Step }

// The amounts that a rule can round. Each has a step and a mode.
pub table Stage  | words: Str {
  conversions    | "conversions"
  customs_values | "customs values"
  charges        | "charges"
  line_duty      | "line duty"
  shipment_duty  | "shipment duty"
}

// The shares that a rule can round. They have to add back, which leaves no choice of mode.
pub table Sharing | words: Str {
  freight         | "freight shares"
  split_values    | "split values"
}

pub data Rules {
  currency: Text,
  roundings: Map<Stage, Rounding> = Map(),
  share_steps: Map<Sharing, Step> = Map(),
}

// Unicode's line endings, apart from LF. CR LF comes before CR, so that it counts as one.
const other_line_endings: [Str] = ["\r\n", "\r", "\u{B}", "\u{C}", "\u{85}", "\u{2028}", "\u{2029}"]

pub fn read(text: Str) -> Rules {
  var rules = Rules { currency: "" }

  // Whatever can end a line has to, or else a comment would swallow the rules that follow it.
  var plain: Text = text.trim_prefix("\u{FEFF}")
  for ending in other_line_endings { plain = plain.replace(ending, "\n") }
  for index, line in plain.lines() {
    words = line.cut('#').0.words().list()
    rules.add(words) catch Unclear(e) { fail Mistake { line: index + 1, message: e.message } }
  }

  if rules.currency.is_empty() {
    fail Mistake {
      line: none,
      message: "a line has to name the duty currency, as in 'duty in USD'",
    }
  }

  rules
}

type Unclear { message: Text }

fn Rules.add(edit self, words: [Str]) {
  match words {
    [] => {}
    ["duty", "in", currency] => {
      if not @currency.is_empty() { fail Unclear { message: "the duty currency is given twice" } }
      @currency = currency
    }
    ["round", ..] if words.find("to") is some(to) => {
      @add_rounding(words[1..to].join(" "), words[to + 1..])
    }
    else => fail Unclear {
      message: "expected a rule such as 'duty in USD' or 'round line duty to 0.01 half-up'",
    }
  }
}

fn Rules.add_rounding(edit self, subject: Str, how: [Str]) {
  repeated = Unclear { message: "there's already a rule for {subject}" }
  if Stage.all.first_where(stage => stage.words == subject) is some(stage) {
    [step, mode] = how else fail Unclear { message: "expected a step and a mode, as in '0.01 up'" }
    if @roundings.has(stage) { fail repeated }
    @roundings[stage] = Rounding { step: read_step(step), mode: read_mode(mode) }
  } else if Sharing.all.first_where(sharing => sharing.words == subject) is some(sharing) {
    [step] = how else fail Unclear {
      message: "{subject} take a step and no mode, since they have to add back exactly",
    }

    if @share_steps.has(sharing) { fail repeated }
    @share_steps[sharing] = read_step(step)
  } else {
    known = Stage.all.map(stage => stage.words) + Sharing.all.map(sharing => sharing.words)
    fail Unclear { message: "can't round '{subject}'; the choices are {known.join(", ")}" }
  }
}

fn read_step(word: Str) -> Step {
  if Fraction.read(word) is some(number) and Step.of(number) is some(step) { return step }
  fail Unclear { message: "'{word}' isn't a step, which is a number above 0 such as 0.01" }
}

fn read_mode(word: Str) -> Mode {
  Mode.all.first_where(mode => mode.word == word) else fail Unclear {
    message: "'{word}' isn't a mode; the choices are {Mode.all.map(mode => mode.word).join(", ")}",
  }
}
