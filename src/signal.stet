// What goes over the air: frequencies, modes and access tones, and how people write them.

pub type Mhz = Decimal(6)

// A span of frequencies that includes both of its ends. A single channel has two equal ends.
pub data Band { low: Mhz, high: Mhz }

pub table Mode | title: Str {
  fm           | "FM"
  am           | "AM"
  usb          | "USB"
  lsb          | "LSB"
}

// A signal without which a receiver stays silent.
pub type Tone =
  | ctcss(Hz)     // a steady tone below speech
  | dcs(DcsCode)  // a digital code
  | burst         // 1750 Hz, sent before speaking

pub type Hz = Decimal(1)
pub type DcsCode = Int where 1 <= it <= 0o777

// Tones that a radio can send. An older one may have just one or two fitted.
pub type ToneRange = any_ctcss | any_dcs | only(Tone)

const standard_ctcss: List<Hz> = [
  67.0, 69.3, 71.9, 74.4, 77.0, 79.7, 82.5, 85.4, 88.5, 91.5, 94.8, 97.4, 100.0, 103.5, 107.2,
  110.9, 114.8, 118.8, 123.0, 127.3, 131.8, 136.5, 141.3, 146.2, 151.4, 156.7, 159.8, 162.2, 165.5,
  167.9, 171.3, 173.8, 177.3, 179.9, 183.5, 186.2, 189.9, 192.8, 196.6, 199.5, 203.5, 206.5, 210.7,
  218.1, 225.7, 229.1, 233.6, 241.8, 250.3, 254.1,
]

pub fn Band.covers(self, frequency: Mhz) -> Bool { @low <= frequency <= @high }

pub fn ToneRange.includes(self, tone: Tone) -> Bool {
  match self {
    :any_ctcss => tone is :ctcss(_)
    :any_dcs => tone is :dcs(_)
    :only(fitted) => tone == fitted
  }
}

// Decimal's `read` also takes a sign or an exponent. But "+0.6" is a repeater's offset, and "146e5"
// is a slip of the finger.
fn is_plain_number(text: Str) -> Bool { text.bytes.all(byte => byte is '0'..='9' | '.') }

pub fn parse_frequency(text: Str) -> Mhz? {
  if not is_plain_number(text) { return none }
  frequency = try Mhz.read(text)
  if frequency > 0 { frequency } else { none }
}

// Reads "144-148", or a single channel such as "146.52".
pub fn parse_band(text: Str) -> Band? {
  (first, second) = text.cut('-')
  low = try parse_frequency(first)
  high = try parse_frequency(second else first)
  if low <= high { Band { low, high } } else { none }
}

pub fn parse_mode(text: Str) -> Mode? { Mode.from_name(text.lower_ascii()) }

// Reads "100.0", "D023" or "1750". A CTCSS tone that isn't standard is a typo, since no radio's
// menu offers it.
pub fn parse_tone(text: Str) -> Tone? {
  if text == "1750" { return :burst }
  if text.upper_ascii().strip_prefix("D") is some(digits) {
    if digits.size != 3 { return none }
    return :dcs(try DcsCode.of(try digits.parse_digits(8)))
  }

  if not is_plain_number(text) { return none }
  pitch = try Hz.read(text)
  if standard_ctcss.has(pitch) { :ctcss(pitch) } else { none }
}

pub fn parse_tone_range(text: Str) -> ToneRange? {
  match text.lower_ascii() {
    "ctcss" => :any_ctcss
    "dcs" => :any_dcs
    else => :only(try parse_tone(text))
  }
}

// Writes three decimal places as a radio's display does, and more only if they're needed.
pub fn frequency_text(frequency: Mhz) -> Text {
  var text = frequency.text()
  for _ in 0..3 {
    if text.ends_with("0") { _ = text.pop() }
  }

  text
}

pub Band is Shown {
  fn text(self) -> Text {
    if @low == @high { return frequency_text(@low) }
    "{@low.text().without_trailing_zeros()}-{@high.text().without_trailing_zeros()}"
  }
}

pub Tone is Shown {
  fn text(self) -> Text {
    match self {
      :ctcss(pitch) => "{pitch} Hz"
      :dcs(code) => "DCS {code.to_radix(8, 3)}"
      :burst => "1750 Hz burst"
    }
  }
}

pub ToneRange is Shown {
  fn text(self) -> Text {
    match self {
      :any_ctcss => "CTCSS"
      :any_dcs => "DCS"
      :only(tone) => tone.text()
    }
  }
}
